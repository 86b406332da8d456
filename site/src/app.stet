import widgets/tooltips
import ./stage { Stage }
import ./transport { Transport }

view Page() {
  <div class="app light">
    <header class="masthead">
      <h1>"The Road That Rolls Uphill"</h1>
    </header>
    <main>
      <Stage/>
      <Transport/>
    </main>
    <tooltips.Tooltips/>
  </div>
}
