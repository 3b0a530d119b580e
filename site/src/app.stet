import site
import widgets/dialog
import widgets/tabs
import widgets/toasts
import widgets/tooltips
import ./state/commands
import ./state/room
import ./state/selection
import ./state/sizing
import ./views/board { Board }
import ./views/cloth_stack { AllowanceField, ClothStack }
import ./views/cross_section { CrossSection }
import ./views/guides { Guides }
import ./views/help { Help }
import ./views/inspector { Inspector }
import ./views/narrow_places { FlagList, Verdict }
import ./views/panel_size { PanelSize, SizeDialog }
import ./views/shape_list { ShapeList }
import ./views/steps { OrderChoice, StepCard, StepList, Transport }
import ./views/tools { Tools }
import ./views/top_bar { TopBar }

const config = site.Config { wasm: ["site/src/rules/tracing", "site/src/rules/circle"] }

view Page() {
  <div class="app" on.keydown={commands.press(event)}>
    <TopBar/>
    <main>
      <tabs.Panel id="modes">
        if room.mode is :guides { <Guides/> } else { <Workroom/> }
      </tabs.Panel>
    </main>
    if commands.shows_help { <Help/> }
    if sizing.is_asking { <SizeDialog/> }
    <dialog.ConfirmDialog/>
    <toasts.ToastList/>
    <tooltips.Tooltips/>
  </div>
}

view Workroom() {
  <div class="workroom">
    <div class="controls">
      if room.mode is :steps { <OrderChoice/><Transport/> } else { <Tools/><Verdict/> }
    </div>
    <div class="table"><Board/></div>
    <CrossSection/>
    <div class="panel">
      if room.mode is :steps {
        <StepCard/>
        <FlagList/>
        <StepList/>
      } else if selection.shape is some(shape) {
        <Inspector key={shape.id} shape={shape}/>
        <FlagList/>
      } else {
        <ShapeList/>
        <ClothStack/>
        <AllowanceField/>
        <PanelSize/>
        <FlagList/>
      }
    </div>
  </div>
}
