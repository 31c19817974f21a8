import ./dragging
import ./views/basket_view { Basket }
import ./views/bath_view { BathTest }
import ./views/bench_view { Bench }
import ./views/settings_view { Settings }

view Page() {
  <div class="page light" on.keydown.escape={dragging.cancel()}>
    <header>
      <hgroup>
        <h1>"The Ironing Board Surfs"</h1>
        <p>"Strap on some odds and ends, then leave it to catch a wave by itself."</p>
      </hgroup>
    </header>
    <main>
      <div class="scene"><Bench/><Basket/></div>
      <aside><Settings/><BathTest/></aside>
    </main>
  </div>
}
