// What each kind of owl means.
import ./owl_drawing { OwlDrawing }

pub view Legend() {
  <ul class="legend site-0">
    <li>
      <OwlDrawing name="server" time_left="88 days" standing={:current}/>
      <p>
        <b>"Every owl counts its own days, "</b>
        "by the certificate that it's really serving. Tap one to see its steps."
      </p>
    </li>
    <li>
      <OwlDrawing name="server" time_left="29 days" standing={:waiting} has_file={true}/>
      <p><b>"Holding a file. "</b> "The new certificate is on its disk, but it hasn't reloaded."</p>
    </li>
    <li>
      <OwlDrawing name="server" time_left="20 days" standing={:straggling}/>
      <p>
        <b>"A straggler. "</b>
        "One of its steps failed, or it's still behind two days after the renewal."
      </p>
    </li>
    <li>
      <OwlDrawing name="server" time_left="9 h" standing={:expiring}/>
      <p><b>"Under a week left. "</b> "The replay slows down for its last day."</p>
    </li>
    <li>
      <OwlDrawing name="server" time_left="expired" standing={:down}/>
      <p><b>"Down. "</b> "Its visitors get a security warning in place of the site."</p>
    </li>
  </ul>
}
