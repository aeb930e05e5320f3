import router
import site
import widgets/dialog
import widgets/toasts
import ./making
import ./rules/catalogue { ClassId }
import ./saved
import ./views/classroom { Classroom }
import ./views/maker { Maker }

const config = site.Config { base: "./" }

// An address with no class in it opens this one. It's fixed when the page loads, so that finishing
// a class doesn't whisk it away.
var usual_class = saved.progress.next_class() else ClassId.timetabled(1)

view Page() {
  live id = if router.query("class") is some(code) { ClassId.parse(code) } else { @usual_class }
  live period = @id?.period()

  if making.form is some(form) {
    <Maker key={making.sitting} form={form}/>
  } else if @id is some(id) and @period is some(period) {
    <Classroom key={id.code()} id={id} period={period}/>
  } else {
    <NoSuchClass/>
  }
  <div class="light">
    <toasts.ToastList/>
    <dialog.ConfirmDialog/>
  </div>
}

view NoSuchClass() {
  <title>"Back in the Wrong Body"</title>
  <main class="empty">
    <h2>"There's no such class."</h2>
    <p>"The link is damaged, or its class isn't one that can be played."</p>
    <a class="button primary" href="?">"Back to the science room"</a>
  </main>
}
