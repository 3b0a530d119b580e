import widgets/tooltips
import ./state/bench
import ./views/board { Board }
import ./views/cross_section { CrossSection }
import ./views/steps { StepCard, StepList, Transport }

view Page() {
  <div class="app">
    <header class="bar"><h1>"Cutting Through Cloth Layers"</h1></header>
    <main class="workroom">
      <div class="controls"><Transport/></div>
      <div class="table"><Board/></div>
      <CrossSection time={bench.time}/>
      <div class="panel"><StepCard/><StepList/></div>
    </main>
    <tooltips.Tooltips/>
  </div>
}
