// The stack of cloth, and the folding allowance.
import icons { Icon }
import extra/sortable { Sortable }
import widgets/menus
import ../rules/design { Layer, least_allowance, least_layers, most_allowance }
import ../rules/dye { Dye }
import ../rules/geometry { in_mm }
import ../rules/shape { most_layers }
import ../state/studio
import ./length_field { LengthField }
import ./pinch
import ./swatch { Swatch }

pub view ClothStack() {
  <section>
    <h3>
      "Cloth, from the top"
      <button
        class="small ghost end"
        disabled={studio.dyes.size == most_layers}
        on.click={studio.change(it => it.add_layer())}
      >
        <Icon name={icons.plus}/>"Add a cloth"
      </button>
    </h3>
    // A pinch starts the list afresh, which drops a cloth that's being dragged.
    <Sortable
      key={pinch.is_under_way}
      items={studio.design.layers}
      id={layer => layer.id}
      name={layer => "{layer.dye.name} cloth"}
      label="Stack of cloth"
      class="cloths"
      by_handle_only
      on.move={studio.change(it => it.move_layer(value.from.index, value.to.index))}
    >
      view row(layer) { <ClothRow layer={layer}/> }
    </Sortable>
  </section>
}

view ClothRow(layer: Layer) {
  live depth = studio.design.layers.find_where(other => other.id == layer.id) else 0
  live place: Text = if @depth == studio.design.base() { "Base" } else { "Layer {@depth + 1}" }

  <span class="cloth-row">
    <span class="place">{@place}</span>
    <menus.Select aria-label="{@place} color" class="small dye">
      view label() { <Swatch dye={layer.dye}/>{layer.dye.name} }
      for dye in Dye.all {
        <menus.Option
          selected={dye == layer.dye}
          on.click={studio.change(it => it.dye_layer(layer.id, dye))}
        >
          <Swatch dye={dye}/>{dye.name}
        </menus.Option>
      }
    </menus.Select>
    <button
      class="icon small ghost"
      aria-label="Remove {@place}"
      disabled={studio.dyes.size == least_layers}
      on.click={studio.change(it => it.remove_layer(layer.id))}
    >
      <Icon name={icons.x}/>
    </button>
  </span>
}

pub view AllowanceField() {
  <section>
    <h3>
      "Folding allowance"
      <span class="end">
        <LengthField
          label="Folding allowance"
          length={studio.design.allowance}
          least={least_allowance}
          most={most_allowance}
          on.set={studio.change(it => it.allowance = value)}
        />
      </span>
    </h3>
    <p class="hint">
      "This much is turned under at each edge, so a strip or a channel needs to be "
      "{in_mm(2 * studio.design.allowance)} wide."
    </p>
  </section>
}
