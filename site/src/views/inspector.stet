// The settings of the selected shape.
import icons { Icon }
import ../rules/shape {
  Channel, Depth, Mirror, Shape, least_spacing, least_width, most_channels, most_repeats,
  most_spacing, most_width,
}
import ../state/selection
import ../state/studio
import ./length_field { LengthField }
import ./name_field { NameField }
import ./words

pub view Inspector(shape: Shape) {
  <section class="inspector">
    <div class="heading">
      <NameField
        label="Shape's name"
        name={shape.name}
        on.rename={selection.change(it => Shape { ..it, name: value })}
      />
      <button on.click={selection.select(none)}>"Done"</button>
    </div>
    <Channels shape={shape}/>
    <Layout shape={shape}/>
    <Commands shape={shape}/>
  </section>
}

view Channels(shape: Shape) {
  <div class="rows">
    <h3>
      "From the middle out"
      <button
        class="small ghost end"
        disabled={shape.channels.size == most_channels}
        on.click={selection.change(it => it.with_channel(2 * studio.design.allowance))}
      >
        <Icon name={icons.plus}/>"Add a channel"
      </button>
    </h3>
    <div class="band">
      <ClothPicker
        label="Middle"
        depth={shape.fill}
        on.pick={selection.change(it => Shape { ..it, fill: value })}
      />
      if shape.form is :stroke(width) {
        <LengthField
          label="Middle width"
          length={width}
          least={least_width}
          most={most_width}
          on.set={selection.change(it => Shape { ..it, form: :stroke(value) })}
        />
      } else {
        <span class="hint">"inside the outline"</span>
      }
    </div>
    for i, channel in shape.channels key i { <ChannelRow at={i} channel={channel}/> }
  </div>
}

view ChannelRow(at: Size, channel: Channel) {
  live label = "Channel {at + 1}"

  <div class="band">
    <ClothPicker
      label={@label}
      depth={channel.shows}
      on.pick={selection.change(it => it.replacing(at, Channel { ..channel, shows: value }))}
    />
    <LengthField
      label="{@label} width"
      length={channel.width}
      least={least_width}
      most={most_width}
      on.set={selection.change(it => it.replacing(at, Channel { ..channel, width: value }))}
    />
    <button
      class="icon small ghost"
      aria-label="Remove {@label}"
      on.click={selection.change(it => it.replacing(at, none))}
    >
      <Icon name={icons.x}/>
    </button>
  </div>
}

// One button for each cloth in the stack, to say which of them a band shows.
view ClothPicker(label: Str, depth: Depth, on.pick: Depth) {
  <span class="picker" role="group" aria-label="{label} cloth">
    for layer, dye in studio.dyes key layer {
      name = words.layer_name(studio.design, layer)
      <button
        class="plain"
        class.on-light={dye.is_light}
        aria-label="{label} shows {name}"
        aria-pressed={layer == depth}
        data-tip={name}
        style.background-color={dye.color}
        on.click={on.pick(layer)}
      >
        if layer == depth { <Icon name={icons.check}/> }
      </button>
    }
  </span>
}

view Layout(shape: Shape) {
  <div class="rows">
    <label class="setting">
      <span>"Mirror"</span>
      <select
        value={shape.mirror}
        on.change={selection.change(it => Shape { ..it, mirror: value })}
      >
        for mirror in Mirror.all { <option value={mirror.name}>{mirror.label}</option> }
      </select>
    </label>
    <label class="setting">
      <span>"In a row of"</span>
      <select
        value={Int(shape.repeats)}
        on.change={selection.change(it => Shape { ..it, repeats: value })}
      >
        for count in 1..=most_repeats { <option value="{count}">"{count}"</option> }
      </select>
    </label>
    if shape.repeats > 1 {
      <div class="setting">
        <span>"One every"</span>
        <LengthField
          label="Spacing"
          length={shape.spacing}
          least={least_spacing}
          most={most_spacing}
          on.set={selection.change(it => Shape { ..it, spacing: value })}
        />
      </div>
    }
    if shape.points.size > 2 {
      <label class="setting">
        <span>"Smooth curves"</span>
        <input
          type="checkbox"
          role="switch"
          checked={shape.is_smooth}
          on.change={selection.change(it => Shape { ..it, is_smooth: checked })}
        />
      </label>
    }
  </div>
}

view Commands(shape: Shape) {
  live position = studio.design.position(shape.id) else 0

  <div class="commands">
    <button class="small" disabled={@position == 0} on.click={selection.raise(-1)}>
      "Send back"
    </button>
    <button
      class="small"
      disabled={@position == studio.design.shapes.size - 1}
      on.click={selection.raise(1)}
    >
      "Forward"
    </button>
    <button class="small" on.click={selection.duplicate()}>"Duplicate"</button>
    <button class="small danger" on.click={selection.remove()}>"Delete"</button>
  </div>
}
