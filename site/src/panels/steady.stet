// The map has whatever height the panels leave it, so text that wraps differently would move it.
// This keeps room for the `longest` that its text may be, which is laid out behind it, unseen.
pub view Steady(longest: Str, children: view()) {
  <div class="steady" data-longest={longest}><div>children()</div></div>
}
