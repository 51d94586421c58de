import icons { Icon }
import site
import ./views/rounds { RoundsScreen }

const config = site.Config { base: "./" }

view Page() {
  <div class="shell">
    <header>
      <span class="brand"><Icon name={icons.graduation_cap}/>"Branch Allotment"</span>
    </header>
    <main class="flow"><RoundsScreen/></main>
  </div>
}
