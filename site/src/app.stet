// The page: a canvas that fills the window.
import browser
import ./session

view Page() {
  <main class="dark">
    <canvas
      role="img"
      aria-label="A glowing hot-air balloon, tethered over a lake at a night festival."
      on.mount={session.show_on(element)}
    ></canvas>
    if session.has_gpu == false { <p class="alert no-gpu">"This page needs WebGPU."</p> }
  </main>
}
