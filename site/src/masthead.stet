// The bar along the top, with the choice of region.
import browser
import icons { Icon }
import widgets/toasts
import ./guide
import ./map/viewport
import ./planner
import ./world/region { RegionNumber, last_region }

pub view Masthead() {
  <header>
    <h1>
      <svg viewBox="-12 -8 24 16" aria-hidden="true">
        <ellipse rx="11" ry="4.6" transform="rotate(-25)"/>
        <circle r="1.6"/>
      </svg>
      "Landing Ellipse Placer"
    </h1>
    <RegionPicker/>
    <div class="tools">
      <button class="ghost" aria-label="How it works" on.click={guide.open()}>
        <Icon name={icons.circle_question_mark}/><span>"How it works"</span>
      </button>
      <button class="ghost" aria-label="Copy link" on.click={await copy_link()}>
        <Icon name={icons.link}/><span>"Copy link"</span>
      </button>
    </div>
  </header>
}

view RegionPicker() {
  live number = planner.region.number

  <div class="region" role="group" aria-label="Region">
    <button
      class="ghost icon"
      aria-label="Previous region"
      disabled={@number == 1}
      on.click={step_region(-1)}
    >
      <Icon name={icons.chevron_left}/>
    </button>
    <h2>"{planner.region.name} "<small>"Region {@number}"</small></h2>
    <button
      class="ghost icon"
      aria-label="Next region"
      disabled={@number == last_region}
      on.click={step_region(1)}
    >
      <Icon name={icons.chevron_right}/>
    </button>
  </div>
}

fn step_region(step: Int) {
  if RegionNumber.of(planner.region.number + step) is some(number) {
    viewport.open_region_and_follow(number)
  }
}

fn copy_link() {
  planner.write_address()
  await next_draw()
  if await Clipboard.write(window.location.href) {
    toasts.show("Copied a link to this placement.", kind: :success)
  } else {
    toasts.show("This browser wouldn't copy the link. It's in the address bar.", kind: :error)
  }
}
