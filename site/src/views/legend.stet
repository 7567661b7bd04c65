import ../rules/timeline { State }

pub view Legend() {
  <footer class="note">
    <ul>
      for state in State.all {
        <li><i class="swatch is-{state.name}"></i>{state.label}</li>
      }
    </ul>
    <p>
      "Click or drag the bars to select. Scroll, pinch or double-click to zoom. Drag the tape to pan."
    </p>
  </footer>
}
