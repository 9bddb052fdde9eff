import widgets/toasts
import ./views/desk { Desk }

view Page() {
  <div class="light">
    <Desk/>
    <toasts.ToastList/>
  </div>
}
