import site
import widgets/tabs { Panel, Tabs }
import widgets/toasts { ToastList }
import widgets/tooltips { Tooltips }
import ./rules/challenge { Challenge }
import ./state/keys
import ./state/pen
import ./state/sharing
import ./state/trial
import ./state/workshop
import ./views/brief { Brief }
import ./views/sheet { Sheet }
import ./views/toolbar { Advice, Toolbar }
import ./views/track { TestTrack }

// The mechanic works on 64-bit masks, which are slow in JavaScript.
const config = site.Config { wasm: ["site/src/rules/mechanic"] }

task follow_link { sharing.open_link() }

fn open(challenge: Challenge) {
  trial.close()
  workshop.open(challenge)
  pen.pick(:draw(:tube))
}

fn test_ride() {
  pen.put_down()
  trial.start(workshop.drawing)
}

view Page() {
  <main class="light" on.keydown={if trial.original is none { keys.press(event) }}>
    <header>
      <h1>"Draw a Bicycle " <em>"From Memory"</em></h1>
      <Tabs
        id="challenges"
        aria-label="Challenges"
        items={Challenge.all}
        selected={workshop.challenge}
        on.select={open(value)}
      >
        view label(challenge) { {challenge.label} }
      </Tabs>
    </header>
    <Panel id="challenges" class="bench">
      if trial.watched is some(ride) {
        <TestTrack ride={ride} on.move_on={open(value)}/>
      } else {
        <DrawingBoard/>
      }
    </Panel>
    <Tooltips/>
    <ToastList/>
  </main>
}

view DrawingBoard() {
  <div id="easel" class="easel"><Toolbar/><Sheet/><Advice/></div>
  <aside class="clipboard">
    <Brief challenge={workshop.challenge}>
      <button class="primary go" on.click={test_ride()}>"Send in the test rider"</button>
    </Brief>
  </aside>
}
