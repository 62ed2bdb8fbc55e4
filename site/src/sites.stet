// A site at one moment: its certificates, and which of them each server holds and serves.
import ./calendar { Minute, day }

pub const certificate_lifetime = 90 * day

pub data Certificate { issued: Minute, expires: Minute }

// A server is named by its seat, which is its position in the site's list.
pub type Step =
  | attempted
  | validation_failed
  | issued
  | copied(seat: Size)
  | copy_failed(seat: Size)
  | reloaded(seat: Size)
  | reload_failed(seat: Size)
  | fixed(seat: Size)

pub fn Step.seat(self) -> Size? {
  match self {
    :copied(seat) | :copy_failed(seat) | :reloaded(seat) | :reload_failed(seat) | :fixed(seat) =>
      seat
    :attempted | :validation_failed | :issued => none
  }
}

// These two count a step that failed, as well as one that worked.
pub fn Step.is_copy_to(self, seat: Size) -> Bool {
  self == :copied(seat) or self == :copy_failed(seat)
}

pub fn Step.is_reload_of(self, seat: Size) -> Bool {
  self == :reloaded(seat) or self == :reload_failed(seat)
}

// `on_disk` and `serving` are positions in the site's certificates. A server only reads its file
// when it reloads, so the two can differ for weeks.
pub data Server { name: Text, on_disk: Size = 0, serving: Size = 0 }

pub type Site { pub readonly certificates: List<Certificate>, pub readonly servers: List<Server> }
  claim @certificates.size >= 1
  claim every certificate in @certificates { certificate.expires == certificate.issued + 90 * day }
  // No server has a certificate that wasn't issued, or serves a newer one than it was given.
  claim every server in @servers { server.serving <= server.on_disk < @certificates.size }

pub fn Site.new(first_expiry: Minute, names: [Text]) -> Site {
  claim result.certificates.size == 1 and result.certificates[0].expires == first_expiry
  claim result.servers.size == names.size

  first = Certificate { issued: first_expiry - certificate_lifetime, expires: first_expiry }
  Site { certificates: [first], servers: names.map(name => Server { name }) }
}

pub fn Site.newest(self) -> Size { @certificates.size - 1 }

pub fn Site.apply(edit self, step: Step, at: Minute) {
  claim @servers.size == old @servers.size

  // A server moves only when it reloads, and then to the file that's on its own disk.
  claim every seat, was in old @servers {
    @servers[seat].serving == if step == :reloaded(seat) { was.on_disk } else { was.serving }
  }

  // Its file changes only when a copy to that server succeeds.
  claim every seat, was in old @servers {
    @servers[seat].on_disk
      == if step == :copied(seat) { @certificates.size - 1 } else { was.on_disk }
  }

  // A renewal adds a certificate, and never extends one that's already out.
  claim @certificates.size == old @certificates.size + if step == :issued { 1 } else { 0 }
  claim every i, certificate in old @certificates { @certificates[i] == certificate }

  // The harm to rule out is false comfort: nothing but a server's own reload buys it any time.
  claim every seat in 0..@servers.size {
    step == :reloaded(seat) or @served_by(seat).expires == old @served_by(seat).expires
  }

  match step {
    :issued => @certificates.push(Certificate { issued: at, expires: at + certificate_lifetime })
    :copied(seat) => @servers[seat].on_disk = @newest()
    :reloaded(seat) => @servers[seat].serving = @servers[seat].on_disk
    :attempted | :validation_failed | :copy_failed(_) | :reload_failed(_) | :fixed(_) => {}
  }
}

// The certificate that a visitor gets from this server.
pub fn Site.served_by(self, seat: Size) -> Certificate { @certificates[@servers[seat].serving] }

pub fn Site.minutes_left(self, seat: Size, now: Minute) -> Int {
  claim now + result == @certificates[@servers[seat].serving].expires

  @served_by(seat).expires - now
}

// How long the site has according to the renewal job, which only knows what it was last issued.
pub fn Site.minutes_left_on_paper(self, now: Minute) -> Int {
  claim now + result == @certificates[@certificates.size - 1].expires

  @certificates[@newest()].expires - now
}

// How long the site has until its first server fails. It's none if there are no servers.
pub fn Site.minutes_left_as_served(self, now: Minute) -> Int? {
  claim (result is none) == @servers.is_empty()
  claim if result is some(left) {
    every server in @servers { now + left <= @certificates[server.serving].expires }
      and any server in @servers { now + left == @certificates[server.serving].expires }
  }

  soonest = try @servers.map(server => @certificates[server.serving].expires).min()
  soonest - now
}

// How many servers are serving the newest certificate.
pub fn Site.moved(self) -> Size {
  claim result == @servers.count(server => server.serving == @certificates.size - 1)

  @servers.count(server => server.serving == @newest())
}

pub fn Site.is_renewed(self) -> Bool { @certificates.size > 1 }

pub fn Site.is_finished(self) -> Bool {
  claim result
    == (@certificates.size > 1
      and every server in @servers { server.serving == @certificates.size - 1 })

  // Once a renewal is called finished, no server runs out sooner than the paperwork says.
  claim if result {
    every seat in 0..@servers.size { @served_by(seat).expires == @certificates[@newest()].expires }
  }

  @is_renewed() and @moved() == @servers.size
}
