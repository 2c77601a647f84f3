import ./scene/fixtures { Store }

view Page() {
  <main class="game">
    <div class="stage"><div class="world"><Store/></div></div>
  </main>
}
