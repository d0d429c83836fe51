// Bicycles to guess about: some common slips of memory, and some strange machines that work.
import ./challenge { Challenge }
import ./drawing { Drawing }
import ./part { Part, Point, chain, fitting, tube }

pub data Oddity { key name: Text, drawing: Drawing }

const rear = Challenge.bicycle.rear_hub()
const front = Challenge.bicycle.front_hub()

pub fn oddities() -> List<Oddity> {
  (seat, pedals, head) = (Point(315, 160), Point(385, 360), Point(520, 150))
  diamond = open_frame(seat, pedals, head) + [tube(pedals, head)]
  [
    oddity("The long loop", diamond + [chain(rear, front)]),
    oddity("The giraffe", giraffe()),
    oddity("The girder", diamond + [tube(pedals, front), chain(pedals, rear)]),
    oddity("The minimalist", open_frame(seat, pedals, head) + [chain(pedals, rear)]),
    oddity("The boneshaker", boneshaker()),
    oddity("The tractor", diamond + [chain(pedals, rear), chain(pedals, front)]),
  ]
}

fn oddity(name: Str, parts: [Part]) -> Oddity {
  drawing =
    Drawing.of(:bicycle, parts) else panic("an oddity has to be one that a player could draw")
  Oddity { name, drawing }
}

// A bicycle that lacks its down tube and its chain.
fn open_frame(seat: Point, pedals: Point, head: Point) -> List<Part> {
  [
    tube(rear, pedals),
    tube(rear, seat),
    tube(pedals, seat),
    tube(seat, head),
    tube(head, front),
    fitting(:saddle, seat),
    fitting(:pedals, pedals),
    fitting(:handlebars, head),
  ]
}

fn giraffe() -> List<Part> {
  (seat, pedals, head) = (Point(320, 50), Point(390, 225), Point(500, 55))
  open_frame(seat, pedals, head) + [tube(pedals, head), chain(pedals, rear)]
}

fn boneshaker() -> List<Part> {
  [
    tube(rear, Point(520, 160)),
    tube(front, Point(505, 112)),
    fitting(:saddle, Point(420, 223)),
    fitting(:pedals, front),
    fitting(:handlebars, Point(505, 112)),
  ]
}
