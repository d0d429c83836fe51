import ./views/sheet { Sheet }

view Page() {
  <main class="light">
    <header>
      <h1>"Draw a Bicycle " <em>"From Memory"</em></h1>
    </header>
    <div class="easel"><Sheet/></div>
  </main>
}
