import ./trial { Span }

// A strip that's colored by what the viewer saw. Its whole width stands for `whole_ms`.
pub view Ribbon(spans: [Span], whole_ms: Int) {
  <div class="ribbon">
    for i, span in spans key i {
      <span
        class={span.seen?.name else "undecided"}
        style.width="{100.0 * F64(span.ms) / F64(whole_ms)}%"
      ></span>
    }
  </div>
}
