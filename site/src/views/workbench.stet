// The screen where a model is built: its controls, its results and its score, side by side.
import ./chamber { Chamber }
import ./results { Results }
import ./stages { Stages }
import ./verdict { Verdict }

pub view Workbench() {
  <div class="bench">
    <Stages/>
    <Results/>
    <aside class="aside">
      <Verdict/>
      <Chamber/>
    </aside>
  </div>
}
