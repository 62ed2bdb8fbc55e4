// One site's strip of the stage.
import ../camera { Camera }
import ../replay { Snapshot }
import ./ribbon { Ribbon }

pub view Lane(index: Size, snapshot: Snapshot, camera: Camera) {
  <section class="lane site-{index}" class.is-narrow={camera.is_narrow} aria-label={snapshot.host}>
    <header>
      <h2>{snapshot.host}</h2>
    </header>
    <div class="tracks">
      for certificate in 0..snapshot.site.certificates.size {
        <Ribbon snapshot={snapshot} certificate={certificate} camera={camera}/>
      }
    </div>
  </section>
}
