// One site's strip of the stage.
import ../camera { Camera }
import ../replay { Snapshot }
import ./badge { Badge }
import ./ribbon { Ribbon }

pub view Lane(index: Size, snapshot: Snapshot, camera: Camera) {
  <section class="lane site-{index}" class.is-narrow={camera.is_narrow} aria-label={snapshot.host}>
    <header>
      <h2>{snapshot.host}</h2>
    </header>
    <div class="tracks">
      for certificate in 0..snapshot.site.certificates.size {
        <Ribbon snapshot={snapshot} certificate={certificate} camera={camera}/>
      }
      for seat in 0..snapshot.site.servers.size {
        <Badge snapshot={snapshot} seat={seat} camera={camera}/>
      }
    </div>
  </section>
}
