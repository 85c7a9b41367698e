import icons { Icon }
import widgets/toasts
import ./state { Mode }
import ./views/board { Board }

view Page() {
  <div class="app">
    <header class="masthead">
      <h1><Icon name={icons.hourglass}/>"In Good Time"</h1>
      <div class="segmented" role="group" aria-label="Desk">
        for mode in Mode.all {
          <button aria-pressed={state.mode == mode} on.click={state.switch_to(mode)}>
            {mode.title}
          </button>
        }
      </div>
    </header>
    <main key={state.mode}><Board/></main>
    <toasts.ToastList/>
  </div>
}
