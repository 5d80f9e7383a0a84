import ./paper { Paper }

view Page() {
  <main class="desk dark">
    <header>
      <h1>"Ants " <em>"Edit"</em> " Your Drawing"</h1>
      <p>"Draw in scent. They keep the lines that feed them, and cut your corners."</p>
    </header>
    <div class="easel"><Paper/></div>
  </main>
}
