// The choice of layer, and the key to the one that's chosen.
import ../words { km_figure }
import ../world/region { Science }
import ./layers { Layer }

pub view LayerBar() {
  <div class="layer-bar">
    <div class="segmented" role="group" aria-label="Layer">
      for layer in Layer.all {
        <button aria-pressed={layer == layers.layer} on.click={layers.show(layer)}>
          {layer.label}
        </button>
      }
    </div>
    match layers.layer {
      :hazards | :terrain => <p class="hint">
        "Drag the oval or click the ground to aim. Turn it by its arrows."
      </p>
      :risk => <RiskKey/>
      :driving => <DriveKey/>
    }
  </div>
}

view RiskKey() {
  <div class="key">
    <span class="hint" role="status">
      if layers.is_risk_map_current { "Risk if aimed there" } else { "Working it out…" }
    </span>
    for band, limit in layers.risk_limits key band {
      <span class="swatch band-{band}">"<{limit / 10}%"</span>
    }
    <span class="swatch band-4">"more"</span>
  </div>
}

view DriveKey() {
  <div class="key">
    <select aria-label="Drive to" value={layers.destination} on.change={layers.drive_to(value)}>
      for science in Science.all { <option value={science.name}>{science.label}</option> }
    </select>
    for band, limit in layers.drive_limits key band {
      <span class="swatch band-{band}">"<{km_figure(limit).replace(".0", "")} km"</span>
    }
    <span class="swatch band-4">"more"</span>
    <span class="swatch no-route">"no route"</span>
  </div>
}
