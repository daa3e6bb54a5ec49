// Which part you take, and whether you do your own damping.
import ./parts { Part }
import ./saved
import ./session

pub view Playing() {
  <section aria-labelledby="you-play">
    <header>
      <h2 id="you-play">"You play"</h2>
      <div class="segmented" role="group" aria-labelledby="you-play">
        for part in Part.all {
          <button aria-pressed={session.duet.part == part} on.click={session.take_part(part)}>
            "The {part.name} part"
          </button>
        }
      </div>
    </header>
    <label>
      <input
        type="checkbox"
        role="switch"
        checked={saved.is_helped}
        on.change={saved.set_helped(checked)}
      />
      "Stop my keys for me"
    </label>
  </section>
}
