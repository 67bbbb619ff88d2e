// The page. Its parts are in ui/, the world is in rules/, and the shaders are in picture/.
import ./ui/easel { Easel }

view Page() {
  <main class="dark">
    <Easel/>
  </main>
}
