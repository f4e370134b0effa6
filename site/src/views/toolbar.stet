// The prices that the whole page is worked out from, and a way to start over.
import icons { Icon }
import ../books
import ../editor

pub view Toolbar() {
  prices = books.prices

  <div class="toolbar whole-row">
    <label>
      "Torch rate"
      <span class="input">
        <span>"$"</span>
        <input
          type="number"
          aria-label="Torch rate"
          min="1"
          max="500"
          value={prices.torch_rate}
          on.change={books.set_torch_rate(value)}
        />
        <span>"/h"</span>
      </span>
    </label>
    <label>
      "Truck cost"
      <span class="input">
        <input
          type="number"
          aria-label="Truck cost"
          min="0"
          max="500"
          value={prices.truck_cost}
          on.change={books.set_truck_cost(value)}
        />
        <span>"¢/mi"</span>
      </span>
    </label>
    <label>
      "Target"
      <span class="input">
        <span>"$"</span>
        <input
          type="number"
          aria-label="Target"
          min="1"
          max="500"
          value={prices.target}
          on.change={books.set_target(value)}
        />
        <span>"/h"</span>
      </span>
    </label>
    <button class="ghost" on.click={editor.make_up_season()}>
      <Icon name={icons.dices}/>"Make up new weeks"
    </button>
  </div>
}
