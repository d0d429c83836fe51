// The rules that views/brief.stet gives the player, in a form that claims can use. Change the two
// together. Nothing here is ever run, and it calls none of the code that it's there to judge.
// gauge.stet has a quick copy for the mechanic, which has to change with it too. They're all for a
// bike that faces right, and facing.stet says which way round a drawing is held to them.
import ./bike { Bike, Joint, Member, front_hub, rear_hub }
import ./part { Kind }
import ./truss { could_split }
import ./walk { reaches }

// A bike passes if some one head suits every check. A head is given as the joints at which the
// frame meets it.
pub spec fn meets_every_rule(bike: Bike) -> Bool {
  any head: List<Joint> { meets_rules_with(bike, head) }
}

pub spec fn meets_rules_with(bike: Bike, head: [Joint]) -> Bool {
  has_nothing_loose(bike)
    and rig_of(bike).is_head(head)
    and rig_of(bike).rides_with(head)
    and (bike.challenge != :folding or folds(bike, head))
}

// Whether it meets the first three rules, so long as nothing is loose.
pub spec fn Rig.rides(self) -> Bool {
  any head: List<Joint> { @is_head(head) and @rides_with(head) }
}

pub spec fn Rig.rides_with(self, head: [Joint]) -> Bool {
  @has_wheels_joined()
    and @saddles.size >= @riders
    and @is_braced(head)
    and @is_driven()
    and @steers(head)
}

// All that the first three checks' rules may look at, which leaves out the hinges.
pub spec data Rig {
  riders: Int,
  tubes: List<List<Joint>>,
  chains: List<List<Joint>>,
  saddles: List<Joint>,
  pedals: List<Joint>,
  handlebars: List<Joint>,
}

pub spec fn rig_of(bike: Bike) -> Rig {
  Rig {
    riders: bike.challenge.riders,
    tubes: strokes(bike, :tube),
    chains: strokes(bike, :chain),
    saddles: fitted(bike, :saddle),
    pedals: fitted(bike, :pedals),
    handlebars: fitted(bike, :handlebars),
  }
}

pub spec fn strokes(bike: Bike, kind: Kind) -> List<List<Joint>> {
  claim every member in bike.members {
    if member.kind == kind { result.has(member.joints) }
  }

  bike.members.filter(member => member.kind == kind).map(member => member.joints)
}

pub spec fn fitted(bike: Bike, kind: Kind) -> List<Joint> {
  claim every member in bike.members {
    if member.kind == kind { result.has(member.joints[0]) }
  }

  bike.members.filter(member => member.kind == kind).map(member => member.joints[0])
}

// Tubes attach every part to both wheels.

pub spec fn Rig.has_wheels_joined(self) -> Bool { reaches(@tubes, [rear_hub], front_hub, []) }

pub spec fn Rig.carries(self, joint: Joint) -> Bool {
  reaches(@tubes, [rear_hub, front_hub], joint, [])
}

pub spec fn has_nothing_loose(bike: Bike) -> Bool {
  every member in bike.members { is_attached(bike, member) }
}

pub spec fn is_attached(bike: Bike, member: Member) -> Bool {
  every joint in member.joints {
    rig_of(bike).carries(joint) or (member.kind == :hinge and is_along_attached_tube(bike, joint))
  }
}

spec fn is_along_attached_tube(bike: Bike, joint: Joint) -> Bool {
  any member in bike.members {
    member.kind == :tube and member.path.has(joint) and rig_of(bike).carries(member.joints[0])
  }
}

// A braced frame.

// However the frame is split into bodies that could pivot, one of them bears every load.
pub spec fn Rig.is_braced(self, head: [Joint]) -> Bool {
  opaque
  every bodies: List<List<Joint>> {
    if could_split(@frame_pieces(head), bodies) {
      any body in bodies { @rests_on(head, body) }
    }
  }
}

pub spec fn Rig.frame_pieces(self, head: [Joint]) -> List<List<Joint>> {
  opaque
  @tubes.filter(tube => @is_fixed(head, tube)).map(tube => corners(head, tube))
}

pub spec fn Rig.is_fixed(self, head: [Joint], tube: [Joint]) -> Bool {
  every joint in tube { not @turns(head, joint) }
}

// A head tube counts as one corner, which goes by the first of its joints.
pub spec fn corners(head: [Joint], tube: [Joint]) -> List<Joint> {
  tube.map(joint => if head.has(joint) { head[0] } else { joint })
}

pub spec fn Rig.rests_on(self, head: [Joint], body: [Joint]) -> Bool {
  @has_axles_on(head, body) and @has_saddles_on(head, body)
}

pub spec fn Rig.has_axles_on(self, head: [Joint], body: [Joint]) -> Bool {
  body.has(rear_hub)
    and head.size >= 1
    and body.has(head[0])
    and every joint in @pedals { @turns(head, joint) or body.has(joint) }
}

pub spec fn Rig.has_saddles_on(self, head: [Joint], body: [Joint]) -> Bool {
  every joint in @saddles { @turns(head, joint) or @has_post_on(head, body, joint) }
}

pub spec fn Rig.has_post_on(self, head: [Joint], body: [Joint], saddle: Joint) -> Bool {
  any post in @tubes {
    post.has(saddle) and any corner in corners(head, post) { body.has(corner) }
  }
}

// A driven wheel.

pub spec fn Rig.is_driven(self) -> Bool {
  opaque
  @pedals.size >= @riders and every joint in @pedals { @is_chained_to_hub(joint) }
}

pub spec fn Rig.is_chained_to_hub(self, joint: Joint) -> Bool {
  reaches(@chains, [joint], rear_hub, []) or reaches(@chains, [joint], front_hub, [])
}

// A free steering fork.

pub spec fn Rig.steers(self, head: [Joint]) -> Bool {
  opaque
  @handlebars.size >= @riders
    and @handlebars.count(joint => @is_on_steering(head, joint)) == 1
    and (every joint in @saddles { not @turns(head, joint) })
    and every chain in @chains { not @ties_fork(head, chain) }
}

pub spec fn Rig.is_on_steering(self, head: [Joint], joint: Joint) -> Bool {
  head.has(joint) or @turns(head, joint)
}

pub spec fn Rig.ties_fork(self, head: [Joint], chain: [Joint]) -> Bool {
  (any end in chain { @turns(head, end) }) and any end in chain { not @turns(head, end) }
}

// Whether a joint is beyond the head, on the fork or on a stem that holds handlebars.
pub spec fn Rig.turns(self, head: [Joint], joint: Joint) -> Bool {
  opaque
  not head.has(joint)
    and not @is_in_frame(head, joint)
    and reaches(@tubes, @stem_tops(head) + [front_hub], joint, head)
}

pub spec fn Rig.stem_tops(self, head: [Joint]) -> List<Joint> {
  @handlebars.filter(
    joint => reaches(@tubes, [front_hub], joint, []) and not @is_in_frame(head, joint)
  )
}

pub spec fn Rig.is_in_frame(self, head: [Joint], joint: Joint) -> Bool {
  reaches(@tubes, [rear_hub], joint, head)
}

// Where the head may be.

pub spec fn Rig.is_head(self, head: [Joint]) -> Bool {
  @is_place_for_head(head) and @frees_fork(head) and not (head.size == 1 and @is_barred(head[0]))
}

pub spec fn Rig.is_place_for_head(self, head: [Joint]) -> Bool {
  opaque
  (head.size == 1 and @is_crown(head[0])) or any tube in @tubes {
    @is_head_tube(above_hub(tube)) and head == @where_frame_meets(above_hub(tube))
  }
}

pub spec fn Rig.frees_fork(self, head: [Joint]) -> Bool {
  not head.has(rear_hub) and not head.has(front_hub) and not @is_in_frame(head, front_hub)
}

// A joint of the fork that's on every run of tubes between the wheels.
pub spec fn Rig.is_crown(self, joint: Joint) -> Bool {
  opaque
  joint != rear_hub
    and joint != front_hub
    and reaches(@tubes, [front_hub], joint, @fork_ends())
    and not reaches(spans_of(@tubes), [front_hub], rear_hub, [joint])
}

// A single joint that holds pedals, a saddle or its post can't be the head without handlebars.
pub spec fn Rig.is_barred(self, joint: Joint) -> Bool {
  opaque
  (@pedals.has(joint) or any saddle in @saddles { @holds(joint, :saddle, saddle) })
    and not @has_handlebars_over(joint)
}

// Whether a joint holds the pedals or saddle that are fitted `at` a joint, or that saddle's post.
pub spec fn Rig.holds(self, joint: Joint, kind: Kind, at: Joint) -> Bool {
  opaque
  match kind {
    :pedals => at == joint
    :saddle => @carries(at)
      and (at == joint or not reaches(spans_of(@tubes), [rear_hub, front_hub], at, [joint]))
    else => false
  }
}

// They're on the joint, or on a stem whose every run of tubes to the front wheel passes through it.
// So a stem on a joint that holds a load has no basket.
pub spec fn Rig.has_handlebars_over(self, joint: Joint) -> Bool {
  @handlebars.has(joint)
    or any top in @stem_tops([joint]) { not reaches(spans_of(@tubes), [front_hub], top, [joint]) }
}

// A joint that would be the head, if it weren't for what it holds.
pub spec fn Rig.is_barred_head(self, joint: Joint) -> Bool {
  @is_crown(joint) and @frees_fork([joint]) and @is_barred(joint)
}

// Whether a saddle or pedals here keep some joint from being the head.
pub spec fn Rig.bars_a_head(self, kind: Kind, at: Joint) -> Bool {
  opaque

  claim if result { kind is :saddle | :pedals }

  any joint: Joint { @is_barred_head(joint) and @holds(joint, kind, at) }
}

pub spec fn Rig.fork_ends(self) -> List<Joint> {
  @tubes.flat_map(tube => tube).filter(joint => joint != front_hub and not @is_bend(joint))
}

pub spec fn Rig.is_bend(self, joint: Joint) -> Bool {
  joint != rear_hub
    and not @handlebars.has(joint)
    and @tubes.count(tube => tube.has(joint)) == 2
    and every tube in @tubes {
      if tube.has(joint) { is_end_of(tube, joint) }
    }
}

// The fork's own tube may be the head tube, but the front hub is no part of that.
pub spec fn above_hub(tube: [Joint]) -> List<Joint> { tube.filter(joint => joint != front_hub) }

pub spec fn Rig.is_head_tube(self, tube: [Joint]) -> Bool {
  (@has_crown(tube) or (@swivels_with_basket(tube) and not @is_unbraced_stem_tube(tube)))
    and @is_unloaded(tube)
    and @is_met_twice(tube)
}

pub spec fn Rig.has_crown(self, tube: [Joint]) -> Bool {
  any joint in tube { @is_crown(joint) }
}

pub spec fn Rig.is_unloaded(self, tube: [Joint]) -> Bool {
  not tube.has(rear_hub)
    and (every joint in @pedals { not tube.has(joint) })
    and every joint in @saddles {
      not tube.has(joint) and reaches(spans_of(@tubes), [rear_hub], joint, tube)
    }
}

// Whether a saddle or pedals here weigh on a tube that would otherwise be a head tube.
pub spec fn Rig.loads_head_tube(self, kind: Kind, joint: Joint) -> Bool {
  opaque
  any tube in @tubes {
    @weighs_on(above_hub(tube), kind, joint) and @swivels_if_unloaded(tube)
  }
}

pub spec fn Rig.weighs_on(self, tube: [Joint], kind: Kind, joint: Joint) -> Bool {
  match kind {
    :pedals => tube.has(joint)
    :saddle => tube.has(joint) or not reaches(spans_of(@tubes), [rear_hub], joint, tube)
    else => false
  }
}

pub spec fn Rig.swivels_if_unloaded(self, whole: [Joint]) -> Bool {
  tube = above_hub(whole)
  (@has_crown(tube) or (whole.has(front_hub) and @swivels_with_basket(tube)))
    and @is_met_twice(tube)
    and @frees_fork(@where_frame_meets(tube))
}

pub spec fn Rig.is_met_twice(self, head_tube: [Joint]) -> Bool {
  head_tube.count(joint => @has_frame_tube_ending(head_tube, joint)) >= 2
}

pub spec fn Rig.has_frame_tube_ending(self, head_tube: [Joint], end: Joint) -> Bool {
  any tube in @tubes {
    is_end_of(tube, end)
      and any joint in tube { @is_in_frame(head_tube, joint) and not head_tube.has(joint) }
  }
}

pub spec fn Rig.where_frame_meets(self, tube: [Joint]) -> List<Joint> {
  tube.filter(joint => @is_in_frame(tube, joint))
}

pub spec fn is_end_of(tube: [Joint], joint: Joint) -> Bool {
  tube.first() == joint or tube.last() == joint
}

// A walk along whole tubes can slip past a stop that's partway along one. A walk along these can't.
pub spec fn spans_of(tubes: [List<Joint>]) -> List<List<Joint>> {
  opaque
  tubes.flat_map(tube => spans_along(tube))
}

pub spec fn spans_along(tube: [Joint]) -> List<List<Joint>> {
  range_list(0, tube.size - 1).map(i => tube[i..i + 2])
}

// A basket.

// The head tube has a stem, and the fork is its only way to the front hub but for tubes that join
// that stem to the fork below the head, and touch nothing else.
pub spec fn Rig.swivels_with_basket(self, head_tube: [Joint]) -> Bool {
  opaque
  not @is_in_frame(head_tube, front_hub) and any leg in @tubes {
    leg.has(front_hub) and @has_neck(head_tube, @fork_tubes(@where_frame_meets(head_tube), leg))
  }
}

// It's one of the tubes of a stem that meets another head tube twice, and the frame isn't braced
// with it as the head tube.
pub spec fn Rig.is_unbraced_stem_tube(self, tube: [Joint]) -> Bool {
  opaque
  head = @where_frame_meets(tube)
  unloaded = @tubes.map(whole => above_hub(whole)).filter(other => @is_unloaded(other))
  @frees_fork(head)
    and not @is_braced(head)
    and any behind in unloaded { @is_met_twice(behind) and @is_in_stem_on(head, behind) }
}

// The fork gets to the head tube `behind` no later than to the head, some of which is beyond it.
pub spec fn Rig.is_in_stem_on(self, head: [Joint], behind: [Joint]) -> Bool {
  opaque
  not @is_in_frame(behind, front_hub)
    and (any joint in head { not @is_in_frame(behind, joint) })
    and any leg in @tubes {
      leg.has(front_hub) and @fork_meets_on_way_up(head, leg, behind)
    }
}

pub spec fn Rig.fork_meets_on_way_up(self, head: [Joint], leg: [Joint], tube: [Joint]) -> Bool {
  opaque
  any joint in tube {
    reaches(spans_of(@fork_tubes(head, leg)), [front_hub], joint, head)
  }
}

// The fork that starts with this tube at the hub, round any bends until it gets to the head.
pub spec fn Rig.fork_tubes(self, head: [Joint], leg: [Joint]) -> List<List<Joint>> {
  opaque
  @tubes.filter(
    tube => tube == leg or any joint in tube {
      joint != front_hub
        and reaches(@short_of(head, leg), [front_hub], joint, @fork_ends())
        and @is_bend(joint)
    }
  )
}

pub spec fn Rig.short_of(self, head: [Joint], leg: [Joint]) -> List<List<Joint>> {
  opaque
  @tubes.filter(tube => not meets(tube, head) and (tube == leg or not tube.has(front_hub)))
}

pub spec fn Rig.below_head(self, head_tube: [Joint], fork: [List<Joint>]) -> List<Joint> {
  opaque
  head = @where_frame_meets(head_tube)
  fork
    .flat_map(tube => tube)
    .filter(joint => not head.has(joint) and reaches(spans_of(fork), [front_hub], joint, head))
}

pub spec fn Rig.has_neck(self, head_tube: [Joint], fork: [List<Joint>]) -> Bool {
  opaque
  (any joint in head_tube { is_on(fork, joint) }) and any neck: Joint {
    reaches(@tubes, [front_hub], neck, [])
      and not @is_in_frame(head_tube, neck)
      and @is_neck(head_tube, fork, neck)
  }
}

// The neck is a joint of the stem that's between the head and both the handlebars and the basket.
pub spec fn Rig.is_neck(self, head_tube: [Joint], fork: [List<Joint>], neck: Joint) -> Bool {
  opaque
  not @below_head(head_tube, fork).has(neck)
    and @is_behind(head_tube, fork, neck, neck)
    and @is_stem(head_tube, fork, neck)
    and @struts_touch_nothing_else(head_tube, fork, neck)
    and @has_crown_beside(head_tube, fork, neck)
}

pub spec fn Rig.has_crown_beside(
  self,
  head_tube: [Joint],
  fork: [List<Joint>],
  neck: Joint,
) -> Bool {
  opaque
  any crown in head_tube {
    is_on(fork, crown) and not reaches(spans_of(@tubes), [front_hub], rear_hub, [crown, neck])
  }
}

// The frame gets to it without passing the neck or going down the fork.
pub spec fn Rig.is_behind(
  self,
  head_tube: [Joint],
  fork: [List<Joint>],
  neck: Joint,
  joint: Joint,
) -> Bool {
  reaches(spans_of(@tubes), [rear_hub], joint, @below_head(head_tube, fork) + [neck])
}

// The neck gets to it without passing the head or the fork below that.
pub spec fn Rig.is_around(
  self,
  head_tube: [Joint],
  fork: [List<Joint>],
  neck: Joint,
  joint: Joint,
) -> Bool {
  reaches(
    spans_of(@tubes),
    [neck],
    joint,
    @where_frame_meets(head_tube) + @below_head(head_tube, fork),
  )
}

pub spec fn Rig.is_on_stem_or_basket(
  self,
  head_tube: [Joint],
  fork: [List<Joint>],
  neck: Joint,
  joint: Joint,
) -> Bool {
  opaque
  @is_around(head_tube, fork, neck, joint)
    and not @where_frame_meets(head_tube).has(joint)
    and not @below_head(head_tube, fork).has(joint)
}

// It's the neck, or a joint of the stem or the basket that the frame only gets to by way of that.
pub spec fn Rig.is_clear_of_frame(
  self,
  head_tube: [Joint],
  fork: [List<Joint>],
  neck: Joint,
  joint: Joint,
) -> Bool {
  opaque
  @is_on_stem_or_basket(head_tube, fork, neck, joint)
    and (joint == neck or not @is_behind(head_tube, fork, neck, joint))
}

// The other tubes that touch the fork below the head.
pub spec fn Rig.struts(self, head_tube: [Joint], fork: [List<Joint>]) -> List<List<Joint>> {
  opaque
  @tubes.filter(
    tube => not fork.has(tube) and tube != head_tube and meets(tube, @below_head(head_tube, fork))
  )
}

// Each strut to the stem or the basket leads nowhere else but to the neck.
pub spec fn Rig.struts_touch_nothing_else(
  self,
  head_tube: [Joint],
  fork: [List<Joint>],
  neck: Joint,
) -> Bool {
  opaque
  every strut in @struts(head_tube, fork) {
    if any joint in strut { @is_on_stem_or_basket(head_tube, fork, neck, joint) } {
      every joint in strut {
        @below_head(head_tube, fork).has(joint) or @is_clear_of_frame(head_tube, fork, neck, joint)
      }
    }
  }
}

// A stem holds handlebars with no help from a strut, or is the fork's own tube above a head tube.
pub spec fn Rig.is_stem(self, head_tube: [Joint], fork: [List<Joint>], neck: Joint) -> Bool {
  opaque
  stops = @where_frame_meets(head_tube) + @below_head(head_tube, fork)
  holds_handlebars = any top in @handlebars {
    reaches(spans_of(@all_but_struts(head_tube, fork)), [neck], top, stops)
      and @is_clear_of_frame(head_tube, fork, neck, top)
      and @meets_head_tube_once(head_tube, fork, neck, top)
  }

  if is_on(fork, neck) {
    @meets_head_tube_once(head_tube, fork, neck, neck)
  } else {
    holds_handlebars
  }
}

// A stem has no basket if it meets the head tube in two places. A neck that's on the head tube has
// to be above the head. Where the fork's own tube runs on above or below that, it isn't a place.
pub spec fn Rig.meets_head_tube_once(
  self,
  head_tube: [Joint],
  fork: [List<Joint>],
  neck: Joint,
  top: Joint,
) -> Bool {
  opaque
  head = @where_frame_meets(head_tube)
  is_forks_own = every joint in head_tube { is_on(fork, joint) }
  places = if is_forks_own { head } else { head_tube }
  (not head_tube.has(neck) or @has_one_foot(head_tube, fork, neck, head, head))
    and @has_one_foot(head_tube, fork, top, places, head_tube)
}

// One of the `feet` is on every run down the stem, `from` a joint to any of the `places`.
pub spec fn Rig.has_one_foot(
  self,
  head_tube: [Joint],
  fork: [List<Joint>],
  from: Joint,
  places: [Joint],
  feet: [Joint],
) -> Bool {
  opaque
  any foot in feet {
    every joint in places {
      joint == foot
        or not reaches(spans_of(@tubes), [from], joint, @below_head(head_tube, fork) + [foot])
    }
  }
}

pub spec fn Rig.all_but_struts(self, head_tube: [Joint], fork: [List<Joint>]) -> List<List<Joint>> {
  opaque
  @tubes.filter(tube => not @struts(head_tube, fork).has(tube))
}

spec fn meets(tube: [Joint], joints: [Joint]) -> Bool {
  any joint in tube { joints.has(joint) }
}

spec fn is_on(tubes: [List<Joint>], joint: Joint) -> Bool {
  any tube in tubes { tube.has(joint) }
}

// A clean fold.

// Some of the hinges make a clean cut if they're `open`, while the rest stay latched.
pub spec fn folds(bike: Bike, head: [Joint]) -> Bool {
  opaque
  fitted(bike, :hinge).size >= 1
    and any chosen: List<Joint> { folds_at(bike, head, among(frame_hinges(bike), chosen)) }
}

pub spec fn frame_hinges(bike: Bike) -> List<Joint> {
  fitted(bike, :hinge).filter(joint => joint != rear_hub)
}

pub spec fn among(hinges: [Joint], chosen: [Joint]) -> List<Joint> {
  hinges.filter(joint => chosen.has(joint))
}

pub spec fn folds_at(bike: Bike, head: [Joint], open: [Joint]) -> Bool {
  opaque
  is_cut_behind(bike, head, open)
    and every chain in rig_of(bike).chains { not crosses_fold(bike, open, chain) }
}

// Every run of tubes from the rear wheel meets an open hinge before it gets to the steering.
pub spec fn is_cut_behind(bike: Bike, head: [Joint], open: [Joint]) -> Bool {
  every joint: Joint {
    if is_in_rear_half(bike, open, joint) {
      joint != front_hub and not rig_of(bike).is_on_steering(head, joint)
    }
  }
}

pub spec fn is_in_rear_half(bike: Bike, open: [Joint], joint: Joint) -> Bool {
  opaque
  reaches(hinged_spans_of(bike, open), [rear_hub], joint, open)
}

pub spec fn first_hinges(bike: Bike, open: [Joint]) -> List<Joint> {
  open.filter(joint => is_in_rear_half(bike, open, joint))
}

pub spec fn is_in_front_half(bike: Bike, open: [Joint], joint: Joint) -> Bool {
  opaque
  reaches(hinged_spans_of(bike, open), [front_hub], joint, first_hinges(bike, open))
}

// The hinges that it folds at are in both halves, so a chain may run to one from either side.
pub spec fn crosses_fold(bike: Bike, open: [Joint], chain: [Joint]) -> Bool {
  (any end in chain {
    is_in_front_half(bike, open, end) and not first_hinges(bike, open).has(end)
  }) and any end in chain { not is_in_front_half(bike, open, end) }
}

pub spec fn hinged_spans_of(bike: Bike, open: [Joint]) -> List<List<Joint>> {
  spans_of(
    bike.members.filter(member => member.kind == :tube).map(tube => less_latched(tube, open))
  )
}

// A latched hinge neither cuts a tube, nor joins it to another that crosses there.
pub spec fn less_latched(tube: Member, open: [Joint]) -> List<Joint> {
  tube.path.filter(joint => tube.joints.has(joint) or open.has(joint))
}
