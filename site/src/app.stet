import widgets/tabs { Panel, Tabs }
import ./rules/challenge { Challenge }
import ./state/pen
import ./state/workshop
import ./views/brief { Brief }
import ./views/sheet { Sheet }
import ./views/toolbar { Advice, Toolbar }

fn open(challenge: Challenge) {
  workshop.open(challenge)
  pen.pick(:draw(:tube))
}

view Page() {
  <main class="light">
    <header>
      <h1>"Draw a Bicycle " <em>"From Memory"</em></h1>
      <Tabs
        id="challenges"
        aria-label="Challenges"
        items={Challenge.all}
        selected={workshop.challenge}
        on.select={open(value)}
      >
        view label(challenge) { {challenge.label} }
      </Tabs>
    </header>
    <Panel id="challenges" class="bench">
      <div class="easel"><Toolbar/><Sheet/><Advice/></div>
      <aside class="clipboard"><Brief challenge={workshop.challenge}/></aside>
    </Panel>
  </main>
}
