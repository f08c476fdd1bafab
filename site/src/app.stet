import icons { Icon }
import ./preview { Preview }

view Page() {
  <div class="app light">
    <header class="masthead">
      <hgroup>
        <h1><Icon name={icons.scissors}/>"Notched"</h1>
        <p>"Gate passes that you can snip"</p>
      </hgroup>
    </header>
    <main><Preview/></main>
  </div>
}
