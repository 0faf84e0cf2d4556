// The section where the pinned sites are compared.
import ./pins
import ./site_table { SiteTable }
import ./trade_chart { TradeChart }

pub view Comparison() {
  <section class="comparison" aria-labelledby="sites-title" tabindex="-1">
    <h2 id="sites-title">
      "Pinned sites"
      <small>
        "A site is beaten by one that's better in one of four ways, and worse in none: "
        "risk, risk plus stranded, typical drive, and the targets that it reaches."
      </small>
    </h2>
    if pins.are_some_left_out {
      <p class="alert warning" role="status">
        "Some saved pins couldn't be read, and were left out."
      </p>
    }
    if pins.are_unreadable {
      <p class="empty">
        "The pins that are saved in this browser couldn't be read. Pinning a site starts a new list."
      </p>
    } else if pins.sites.is_empty() {
      <p class="empty">
        "Nothing is pinned in this region yet. Pin a few placements to weigh their risk against their drive."
      </p>
    } else {
      <div class="compared"><SiteTable/><TradeChart/></div>
    }
  </section>
}
