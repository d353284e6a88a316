// The parts that every step of the year is made of.

// The heading takes the focus if the button that led here has gone, which a tab hasn't.
pub view Scene(title: Str, lead: Str, takes_focus: Bool = true, children: view()) {
  <section class="scene">
    <hgroup>
      <h1 tabindex="-1" autofocus={takes_focus}>{title}</h1>
      <p class="lead">{lead}</p>
    </hgroup>
    children()
  </section>
}

// The one button that moves the year on, under any field that goes with it.
pub view Onward(label: Str, prompt: Str, is_ready: Bool = true, on.go, children: view()) {
  <footer class="onward">
    children()
    <p>{prompt}</p>
    <button class="primary" disabled={not is_ready} on.click={on.go()}>{label}</button>
  </footer>
}

// One of several things to choose from. A click anywhere on its card chooses it. `label` says
// what choosing it means, where the title alone doesn't.
pub view Choice(
  title: Str,
  label: Text? = none,
  is_chosen: Bool,
  on.choose,
  picture: view(),
  children: view(),
) {
  <li class="choice" class.chosen={is_chosen}>
    picture()
    <h2>
      <button
        class="plain choose"
        aria-label={label}
        aria-pressed={is_chosen}
        on.click={on.choose()}
      >
        {title}
      </button>
    </h2>
    children()
  </li>
}

pub view Choices(children: view()) { <ul class="choices">children()</ul> }
