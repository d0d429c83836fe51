// Puts faults into words. The tags on the picture use the same names as the sentences do.
import ./bike { Bike }
import ./fault { Culprit, Fault, Flaw }

// A part is numbered if it's a tube, or if there are others of its kind.
pub fn name_of(bike: Bike, culprit: Culprit) -> Text {
  match culprit {
    :rear_wheel => "rear wheel"
    :front_wheel => "front wheel"
    :missing(kind) => "missing {kind.name}"
    :part(index) => {
      kind = bike.members[index].kind
      number = bike.all(kind).count(other => other <= index)
      if kind == :tube or bike.all(kind).size > 1 { "{kind.name} {number}" } else { kind.name }
    }
  }
}

pub fn names_in(bike: Bike, fault: Fault) -> List<Text> {
  claim result.size >= 1

  fault.culprits.map(culprit => name_of(bike, culprit))
}

pub table headline(flaw: Flaw) -> Str {
  :wheels_apart                  => "It’s two unicycles."
  :unbraced                      => "It folds up under the rider."
  :loose                         => "Bits fall off."
  :no_saddle                     => "There’s nowhere to sit."
  :no_pedals                     => "There’s nothing to pedal."
  :undriven                      => "All legs and no go."
  :fork_locked or :chain_on_fork => "It only goes straight."
  :saddle_on_fork                => "It steers the rider."
  :no_handlebars                 => "There’s nothing to hold."
  :handlebars_astray             => "The handlebars steer nothing."
  :two_captains                  => "It has two captains."
  :no_hinge or :fold_blocked or :chain_across_fold => "It misses the train."
}

pub table explanation(flaw: Flaw) -> Str {
  :wheels_apart      => "No run of tubes joins one hub to the other."
  :unbraced          => "No triangle locks these to the rest of the frame, so they give way."
  :loose             => "Whatever isn’t joined to a wheel by tubes drops off."
  :no_saddle         => "Each rider needs a saddle."
  :no_pedals         => "Each rider needs pedals."
  :undriven          => "No chain carries the pedals’ power to a hub."
  :fork_locked       => "The front wheel is fixed to the frame, so it can’t swivel."
  :chain_on_fork     => "A chain ties the steering to the frame, and would be torn off by a turn."
  :saddle_on_fork    => "A saddle on the steering swings its rider round with it."
  :no_handlebars     => "Each rider needs handlebars."
  :handlebars_astray => "Handlebars on the frame don’t turn the fork."
  :two_captains      => "Both pairs of handlebars turn the fork, so the riders fight over it."
  :no_hinge          => "It can’t fold without a hinge."
  :fold_blocked      => "There’s a way from the rear wheel to the fork that has no hinge partway along."
  :chain_across_fold => "A chain runs across the fold, and pulls it open again."
}

pub const low_pedals_finding = "The pedals hit the road."

// What the rider shouts on finding out.
pub table outcry(flaw: Flaw) -> Str {
  :wheels_apart      => "Come back!"
  :unbraced          => "Is it meant to bend?"
  :loose             => "Was that important?"
  :no_saddle         => "Where do I sit?"
  :no_pedals         => "What do my feet do?"
  :undriven          => "Am I winning?"
  :fork_locked       => "It won’t turn!"
  :chain_on_fork     => "The chain’s in the way!"
  :saddle_on_fork    => "Why am I turning?"
  :no_handlebars     => "Look, no hands!"
  :handlebars_astray => "Left! I said left!"
  :two_captains      => "Left! No, right!"
  :no_hinge          => "Where does it fold?"
  :fold_blocked      => "It won’t budge!"
  :chain_across_fold => "The chain’s caught!"
}
