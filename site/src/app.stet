// The page. Its parts are in ui/, the world is in rules/, and the shaders are in picture/.
import widgets/tooltips
import ./ui/easel { Easel }
import ./ui/paint_box

view Page() {
  <main class="dark">
    <Easel/>
    <div class="tools">
      <paint_box.Paints/>
      <paint_box.Brushes/>
    </div>
    <tooltips.Tooltips/>
  </main>
}
