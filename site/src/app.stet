// The page: the table, with the controls below it.
import browser
import widgets/tooltips
import ./controls { Controls }
import ./display
import ./keys
import ./panel { Panel, PanelButton }
import ./pointer
import ./readouts { Accounts, Caption, Cursor, Status }
import ./session

var screen: HTMLCanvasElement? = none

task play {
  run while @screen is some(canvas)

  await session.play(canvas)
}

view Page() {
  <main class="dark" on.keydown={keys.press(event)}>
    <div class="table">
      <canvas
        class.over-plunger={session.latest.is_over_plunger}
        role="application"
        tabindex="0"
        aria-describedby="keys"
        aria-label="A pasta press in section, and the ribbon that it lays on the table."
        on.mount={@screen = element}
        on.pointerdown={pointer.down(event)}
        on.pointermove={pointer.move(event)}
        on.pointerup={pointer.up(event)}
        on.pointercancel={pointer.leave(event)}
        on.pointerleave={pointer.leave(event)}
        on.keydown={pointer.key_down(event)}
        on.keyup={pointer.key_up(event)}
        on.blur={pointer.blur()}
      ></canvas>
      <Cursor/>
      <PanelButton/>
      if display.has_gpu == true { <Caption/> }
      if display.has_gpu == false { <p class="alert">"This page needs WebGPU."</p> }
      <header><h1>"Through the Pasta Die"</h1></header>
    </div>
    <Panel/>
    <footer>
      <div class="readouts"><Status/><Accounts/></div>
      <Controls/>
    </footer>
    <tooltips.Tooltips/>
  </main>
}
