// Walks along tubes or chains. A link is the list of joints that one of them connects.
import ./bike { Joint }

// Whether some walk along the links gets from one of `starts` to a joint, without going on from any
// of `stops`. If none does, there's an island that has the starts and not that joint.
pub spec fn reaches(links: [List<Joint>], starts: [Joint], joint: Joint, stops: [Joint]) -> Bool {
  opaque
  every island: Island {
    if is_island(island, links, starts, stops) { island.joints.has(joint) }
  }
}

spec data Island { joints: List<Joint> }

spec fn is_island(island: Island, links: [List<Joint>], starts: [Joint], stops: [Joint]) -> Bool {
  (every start in starts { island.joints.has(start) })
    and every from in island.joints { is_explored(from, island.joints, links, stops) }
}

// Every joint that can be reached from `starts` along the links. A walk may arrive at one of
// `stops`, but doesn't go on from there.
pub fn reach(links: [List<Joint>], starts: [Joint], stops: [Joint] = []) -> List<Joint> {
  claim every joint: Joint { result.has(joint) == reaches(links, starts, joint, stops) }

  // Nothing that can be reached is missed, and each joint is reached from an earlier one.
  claim result.starts_with(starts)
  claim every from in result { is_explored(from, result, links, stops) }
  claim every index in starts.size..result.size {
    any earlier in 0..index { leads_to(result[earlier], result[index], links, stops) }
  }

  var found = starts.list(), done = 0
  while done < found.size {
    if not stops.has(found[done]) {
      for joint in neighbors(links, found[done]) {
        proof walks_on(links, starts, stops, found[done], joint)
        if not found.has(joint) { found.push(joint) }
      }
    }

    done += 1
  }

  prove is_island(Island { joints: found }, links, starts, stops)
  found
}

pub proof fn starts_are_reached(links: [List<Joint>], starts: [Joint], stops: [Joint]) {
  claim every start in starts { reaches(links, starts, start, stops) }
}

pub proof fn walks_on(
  links: [List<Joint>],
  starts: [Joint],
  stops: [Joint],
  from: Joint,
  to: Joint,
) {
  claim if reaches(links, starts, from, stops) and leads_to(from, to, links, stops) {
    reaches(links, starts, to, stops)
  }
}

pub proof fn goes_nowhere(links: [List<Joint>], start: Joint, joint: Joint) {
  require joint != start and every link in links { not link.has(start) }
  claim not reaches(links, [start], joint, [])

  prove is_island(Island { joints: [start] }, links, [start], [])
}

pub proof fn needs_a_link(links: [List<Joint>], starts: [Joint], joint: Joint) {
  require not starts.has(joint) and every link in links { not link.has(joint) }
  claim not reaches(links, starts, joint, [])

  prove is_island(Island { joints: starts + links.flat_map(link => link) }, links, starts, [])
}

spec fn leads_to(from: Joint, to: Joint, links: [List<Joint>], stops: [Joint]) -> Bool {
  opaque
  not stops.has(from) and links.any(link => link.has(from) and link.has(to))
}

spec fn is_explored(from: Joint, found: [Joint], links: [List<Joint>], stops: [Joint]) -> Bool {
  every to: Joint {
    if leads_to(from, to, links, stops) { found.has(to) }
  }
}

fn neighbors(links: [List<Joint>], joint: Joint) -> List<Joint> {
  claim every other: Joint {
    result.has(other) == links.any(link => link.has(joint) and link.has(other))
  }

  links.filter(link => link.has(joint)).flatten()
}

expect reach([[0, 2], [2, 3, 4], [5, 6]], [0]) == [0, 2, 3, 4]
expect reach([[0, 2], [2, 3, 4]], [0], stops: [2]) == [0, 2]
expect reach([[0, 2, 3]], [0], stops: [2]) == [0, 2, 3]
