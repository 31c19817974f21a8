import browser
import icons { Icon }
import widgets/tabs
import widgets/toasts
import ./sharing { BrowserCopier, Copier }
import ./dragging
import ./keys
import ./logbook { Logbook }
import ./outing { Outing }
import ./progress
import ./replay
import ./tries { Tries }
import ./views/beach_view { BeachTabs, Goals }
import ./views/basket_view { Basket }
import ./views/bath_view { BathTest }
import ./views/bench_view { Bench }
import ./views/changes_view { WorkshopChanges }
import ./views/charts_view { Charts }
import ./views/replay_view { SeaStage, Transport }
import ./views/result_view { Result }
import ./views/settings_view { Settings }
import ./views/tries_view { TryList }
import ./workshop

with Copier = BrowserCopier {}

// Whatever the player does, only a launch writes in the logbook.
claim never uses Logbook.enter except [progress.record]
claim never uses progress.record except [replay.launch]

// What's entered is the beach, the board and the ride of an outing that was simulated.
claim before Logbook.enter(_, place, board, distance) {
  any Outing.new(_, _) returned ridden {
    place == ridden.beach
      and identical(board, ridden.design)
      and distance == (ridden.voyage.ride?.centimeters else 0)
  }
}

// The same goes for the tries, apart from a best that was saved before there were any.
claim never uses Tries.enter except [progress.record, Tries.from_best]

claim before Tries.enter(_, place, board, distance, ending) {
  any Outing.new(_, _) returned ridden {
    place == ridden.beach
      and identical(board, ridden.design)
      and distance == (ridden.voyage.ride?.centimeters else 0)
      and ending == ridden.verdict
  }
}

// Only taking a friend's board sets one aside.
claim never uses progress.set_board_aside except [workshop.take_friends_board]

fn launch_or_return() {
  dragging.cancel()

  // On a phone, the button may be a long way below the picture.
  window.scroll_to(0, 0)
  if replay.outing is none {
    replay.launch(progress.beach, workshop.design)
  } else {
    replay.leave()
  }
}

task follow_link { sharing.open_link() }

view Page() {
  <div class="page light" on.keydown={keys.press(event)}>
    <header>
      <hgroup>
        <h1>"The Ironing Board Surfs"</h1>
        <p>"Strap on odds and ends, then leave it to catch a wave by itself."</p>
      </hgroup>
      <BeachTabs/>
    </header>
    <main>
      <tabs.Panel id="beaches" class="layout">
        <div class="scene">
          if replay.outing is some(outing) {
            <SeaStage outing={outing}/>
            <Transport outing={outing}/>
            <Charts outing={outing}/>
          } else {
            <Bench/>
            <Basket/>
          }
        </div>
        <div class="side-panel">
          <LaunchButton/>
          if replay.outing is some(outing) {
            <Result outing={outing}/>
          } else {
            <Settings/>
            // This takes the focus when the last change is taken back, and its card goes.
            <div class="findings" tabindex="-1">
              <WorkshopChanges/>
              <BathTest/>
            </div>
          }
          <Goals/>
          <TryList/>
        </div>
      </tabs.Panel>
    </main>
    <toasts.ToastList/>
  </div>
}

// One button goes both ways, so that it keeps the focus from one try to the next.
view LaunchButton() {
  <button class="primary launch" on.click={launch_or_return()}>
    if replay.outing is none {
      <Icon name={icons.waves}/>
      "Put it in the sea"
    } else {
      <Icon name={icons.wrench}/>
      "Back to the basket"
    }
  </button>
}
