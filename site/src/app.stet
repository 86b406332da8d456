import ./stage { Stage }

view Page() {
  <div class="app light">
    <header class="masthead">
      <h1>"The Road That Rolls Uphill"</h1>
    </header>
    <main>
      <Stage/>
    </main>
  </div>
}
