// What the player has drawn, and the only ways to change it.
import ./challenge { Challenge }
import ./part { Kind, Part }

pub type Refusal = malformed | already_drawn | none_left

pub type Drawing { pub readonly challenge: Challenge, pub readonly parts: List<Part> }

pub fn Drawing.new(challenge: Challenge) -> Drawing { Drawing { challenge, parts: [] } }

// Returns none if a player couldn't have drawn these parts.
pub fn Drawing.of(challenge: Challenge, parts: [Part]) -> Drawing? {
  claim if result is some(made) { made.challenge == challenge and made.parts == parts }
  claim if result is some(made) { made.fits_the_box() }

  var drawing = Drawing(challenge)
  for part in parts {
    drawing.add(part) catch _ { return none }
  }

  drawing
}

pub fn Drawing.count(self, kind: Kind) -> Int { @parts.count(part => part.kind == kind) }

pub spec fn Drawing.fits_the_box(self) -> Bool {
  (every part in @parts { part.is_well_formed() })
    and every kind: Kind { @count(kind) <= @challenge.allowance(kind) }
}

pub fn Drawing.has_spare(self, kind: Kind) -> Bool { @count(kind) < @challenge.allowance(kind) }

pub fn Drawing.has(self, part: Part) -> Bool { @parts.any(other => other.is_same_as(part)) }

pub fn Drawing.add(edit self, part: Part) {
  claim succeeds == (part.is_well_formed() and not old @has(part) and old @has_spare(part.kind))
  claim @parts == if succeeds { old @parts + [part] } else { old @parts }
  claim @challenge == old @challenge

  if not part.is_well_formed() { fail Refusal.malformed }
  if @has(part) { fail Refusal.already_drawn }
  if not @has_spare(part.kind) { fail Refusal.none_left }
  @parts.push(part)
}

// Adds a part. If it's a fitting and the box has no more, the nearest of its kind moves there.
pub fn Drawing.place(edit self, part: Part) {
  claim if succeeds { @parts.has(part) } else { @parts == old @parts }
  claim every other in old @parts { other.kind == part.kind or @parts.has(other) }
  claim if succeeds and (part.kind.is_stroke or old @has_spare(part.kind)) {
    @parts == old @parts + [part]
  }

  // Otherwise just one part is replaced, even if there are two of its kind.
  claim if succeeds and not (part.kind.is_stroke or old @has_spare(part.kind)) {
    any index, moved in old @parts {
      moved.kind == part.kind and @parts == (old @parts).with_item_at(index, part)
    }
  }

  if @fitting_to_move(part) is some(index) { @parts[index] = part } else { @add(part) }
}

fn Drawing.fitting_to_move(self, part: Part) -> Int? {
  if part.kind.is_stroke or not part.is_well_formed() { return none }
  if @has_spare(part.kind) or @has(part) { return none }
  alike =
    List.filled_by(@parts.size, index => index).filter(index => @parts[index].kind == part.kind)
  alike.min_by(index => @parts[index].from.squared_distance(part.from))
}

pub fn Drawing.erase(edit self, index: Int) {
  require 0 <= index < @parts.size
  claim @parts == (old @parts)[..index] + (old @parts)[index + 1..]

  _ = @parts.remove(index)
}

// The drawing as it looks in a mirror, where each wheel takes the other's place.
pub fn Drawing.mirrored(self) -> Drawing {
  claim every kind: Kind { result.count(kind) == @count(kind) }

  Drawing { challenge: @challenge, parts: @parts.map(part => part.mirrored()) }
}

pub proof fn Drawing.mirrors_back(self) { claim identical(@mirrored().mirrored(), self) }

claim every challenge: Challenge { challenge.rear_hub().mirrored() == challenge.front_hub() }

// Loading adds the parts one at a time, so it refuses whatever the sheet would have.
pub Drawing is StandIn {
  fn stand_in(self) -> (Challenge, List<Part>) { (@challenge, @parts) }

  fn from_stand_in(take saved: (Challenge, List<Part>)) -> Drawing? { Drawing.of(saved.0, saved.1) }
}
