// A titled box on the dashboard.
pub view Panel(title: Str, hint: Str, children: view(), ...section) {
  <section class="panel" aria-label={title} ...>
    <hgroup><h2>{title}</h2><p>{hint}</p></hgroup>
    children()
  </section>
}
