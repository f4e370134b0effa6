// The prices that the whole page is worked out from, and the ways to load, save and make up jobs.
import icons { Icon }
import uploads { FileButton }
import ../books
import ../files
import ../replacing
import ../rules/earnings { max_price }

pub view Toolbar() {
  prices = books.prices

  <div class="toolbar whole-row">
    <label>
      "Torch rate"
      <span class="input">
        <span>"$"</span>
        <input
          type="number"
          aria-label="Torch rate"
          min="1"
          max={max_price}
          value={prices.torch_rate}
          on.change={books.set_torch_rate(value)}
        />
        <span>"/h"</span>
      </span>
    </label>
    <label>
      "Truck cost"
      <span class="input">
        <input
          type="number"
          aria-label="Truck cost"
          min="0"
          max={max_price}
          value={prices.truck_cost}
          on.change={books.set_truck_cost(value)}
        />
        <span>"¢/mi"</span>
      </span>
    </label>
    <label>
      "Target"
      <span class="input">
        <span>"$"</span>
        <input
          type="number"
          aria-label="Target"
          min="1"
          max={max_price}
          value={prices.target}
          on.change={books.set_target(value)}
        />
        <span>"/h"</span>
      </span>
    </label>
    <div class="actions">
      <FileButton
        accept=".csv,text/csv"
        multiple={false}
        on.files={for file in value { replacing.load(file) }}
      >
        <Icon name={icons.upload}/>"Load jobs"
      </FileButton>
      <button class="ghost" disabled={books.season.jobs.is_empty()} on.click={files.download()}>
        <Icon name={icons.download}/>"Save jobs"
      </button>
      <button class="ghost" on.click={replacing.make_up_season()}>
        <Icon name={icons.dices}/>"Make up new weeks"
      </button>
    </div>
  </div>
}
