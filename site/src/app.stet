import widgets/tabs { Panel, Tabs }
import ./motion/ride { Ride }
import ./rules/challenge { Challenge }
import ./state/pen
import ./state/trial
import ./state/workshop
import ./views/brief { Brief }
import ./views/playback { Playback }
import ./views/road { Road }
import ./views/sheet { Sheet }
import ./views/toolbar { Advice, Toolbar }

fn open(challenge: Challenge) {
  trial.close()
  workshop.open(challenge)
  pen.pick(:draw(:tube))
}

fn test_ride() {
  pen.put_down()
  trial.start(workshop.drawing)
}

view Page() {
  <main class="light">
    <header>
      <h1>"Draw a Bicycle " <em>"From Memory"</em></h1>
      <Tabs
        id="challenges"
        aria-label="Challenges"
        items={Challenge.all}
        selected={workshop.challenge}
        on.select={open(value)}
      >
        view label(challenge) { {challenge.label} }
      </Tabs>
    </header>
    <Panel id="challenges" class="bench">
      if trial.ride is some(ride) { <TestTrack ride={ride}/> } else { <DrawingBoard/> }
    </Panel>
  </main>
}

view DrawingBoard() {
  <div class="easel"><Toolbar/><Sheet/><Advice/></div>
  <aside class="clipboard">
    <Brief challenge={workshop.challenge}>
      <button class="primary go" on.click={test_ride()}>"Send in the test rider"</button>
    </Brief>
  </aside>
}

view TestTrack(ride: Ride) {
  <div class="easel"><Road ride={ride} seconds={trial.seconds}/><Playback/></div>
  <aside class="clipboard"><button on.click={trial.close()}>"Back to my drawing"</button></aside>
}
