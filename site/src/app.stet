import widgets/toasts
import widgets/tooltips
import ./controls { Controls }
import ./device { Frames, Lifts, RealDevice }
import ./explorer { Explorer }
import ./game
import ./legend { Legend }
import ./masthead { Masthead }
import ./review
import ./review_bar { ReviewBar }
import ./score { Score }
import ./sharing { BrowserCopier, Copier }
import ./stage { Stage }

with Copier = BrowserCopier {}
with Frames = RealDevice {}
with Lifts = RealDevice {}

task begin {
  if not sharing.open_link() { game.carry_on() }
}

view Page() {
  <div class="app" on.keydown={controls.press(event)}>
    <Masthead/>
    <main>
      <Score/>
      <div class="middle">
        <Stage/>
        if review.report is none { <Controls/> } else { <ReviewBar/> }
      </div>
      if review.report is some(report) {
        <Explorer key={review.openings} report={report}/>
      } else {
        <Legend/>
      }
    </main>
    <toasts.ToastList/>
    <tooltips.Tooltips/>
  </div>
}
