import icons { Icon }

pub view Layout(children: view()) {
  <div class="frame dark">
    <header>
      <a class="home" href="/"><Icon name={icons.box}/><span>"Which Face Is Nearer"</span></a>
    </header>
    <main>children()</main>
  </div>
}
