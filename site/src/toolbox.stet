// The choice of tool, and of what it draws with.
import icons { Icon }
import widgets/menus
import ./brush { Brush, Tool, Width }
import ./dough { Firmness, Flavor }
import ./dye { Stencil }
import ./session

pub var brush = Brush {}

fn change(adjust: fn(edit Brush)) {
  adjust(edit @brush)
  session.send(:take_up(@brush))
}

pub fn choose_tool(tool: Tool) {
  change((edit chosen) => { chosen.tool = tool })
}

fn choose_flavor(flavor: Flavor) {
  change((edit chosen) => {
    chosen.dough.flavor = flavor
    if chosen.tool == :trace { chosen.tool = :pack }
  })
}

fn icon_of(tool: Tool) -> icons.Drawing {
  match tool {
    :trace => icons.locate_fixed
    :pack => icons.paintbrush
    :metal => icons.anvil
    :carve => icons.eraser
    :dye => icons.droplet
  }
}

pub view Toolbox() {
  <div class="segmented" role="group" aria-label="Tool">
    for tool in Tool.all {
      <button
        aria-label={tool.label}
        data-tip={tool.label}
        data-tip-keys="{Int(tool) + 1}"
        aria-pressed={@brush.tool == tool}
        on.click={choose_tool(tool)}
      >
        <Icon name={icon_of(tool)}/><span class="roomy">{tool.label}</span>
      </button>
    }
  </div>
  <div class="group options">
    if @brush.tool is :trace | :pack | :dye { <Flavors/> }
    if @brush.tool == :pack { <Firmnesses/> }
    if @brush.tool != :trace { <Widths/> }
    if @brush.tool is :pack | :metal | :carve { <Mirror/> }
    if @brush.tool == :dye { <Stencils/> }
  </div>
}

view Flavors() {
  <div class="group" role="group" aria-label="Flavor">
    for flavor in Flavor.all {
      <button
        class="plain swatch flavor-{flavor.name}"
        aria-label={flavor.label}
        data-tip={flavor.label}
        aria-pressed={@brush.tool != :trace and @brush.dough.flavor == flavor}
        on.click={choose_flavor(flavor)}
      ></button>
    }
  </div>
}

view Firmnesses() {
  <select
    aria-label="Firmness"
    value={@brush.dough.firmness}
    on.change={change((edit chosen) => { chosen.dough.firmness = value })}
  >
    for firmness in Firmness.all {
      <option value={firmness.name}>{firmness.label}</option>
    }
  </select>
}

view Widths() {
  <div class="segmented" role="group" aria-label="Brush">
    for width in Width.all {
      <button
        class="width-{width.name}"
        aria-label="{width.label} brush"
        data-tip="{width.label} brush"
        aria-pressed={@brush.width == width}
        on.click={change((edit chosen) => { chosen.width = width })}
      >
        <span class="nib"></span>
      </button>
    }
  </div>
}

view Mirror() {
  <button
    class="ghost icon"
    aria-label="Mirror"
    data-tip="Draw on both sides at once"
    aria-pressed={@brush.is_mirrored}
    on.click={change((edit chosen) => { chosen.is_mirrored = not chosen.is_mirrored })}
  >
    <Icon name={icons.flip_horizontal_2}/>
  </button>
}

// A stencil is laid on a finished ribbon, so that the pattern runs all the way along it.
view Stencils() {
  <menus.Menu disabled={session.latest.progress != :finished}>
    view label() { "Stencils" }
    for stencil in Stencil.all {
      <menus.MenuItem on.click={session.send(:stencil(stencil))}>{stencil.label}</menus.MenuItem>
    }
  </menus.Menu>
}
