import site
import widgets/toasts { ToastList }
import widgets/tooltips { Tooltips }
import ./audio/output { BrowserOutput, Output }
import ./views/flake { Flake }
import ./views/gallery { Gallery }
import ./views/help
import ./views/lanes { Lanes }
import ./views/ornament_list { OrnamentList }
import ./views/settings { Settings }
import ./views/toolbar { Toolbar }
import ./views/transport { Transport }

// The built page works in any folder of a site.
const config = site.Config { base: "./" }

with Output = BrowserOutput {}

view Page() {
  <div class="machine dark" on.keydown={help.handle_key(event)}>
    <header>
      <hgroup>
        <h1>"Snowflake Ornament Machine"</h1>
        <p>"Six slow notes, a few ornaments, and ornaments on the ornaments."</p>
      </hgroup>
      <Toolbar/>
    </header>
    <main>
      <section class="stage" aria-label="Snowflake">
        <Flake/>
        <Transport/>
        <Gallery/>
      </section>
      <OrnamentList/>
      <div class="listening">
        <Settings/>
        <Lanes/>
      </div>
    </main>
    <ToastList/>
    <Tooltips/>
  </div>
}
