// How to read the picture, what to take away from it, and the keys.
import icons { Icon }
import extra/code_view { Code }
import widgets/dialog { Dialog }
import widgets/shortcuts
import ../keyboard
import ../tries
import ./legend { Legend }

const ask_the_disk = "openssl x509 -in cert.pem -noout -enddate"

const ask_the_server = "echo | openssl s_client -connect shop-3:443 -servername shop.jam.example"
  + " |\n  openssl x509 -noout -enddate"

pub view Guide(on.close) {
  <Dialog class="guide" aria-label="Guide to the replay" on.close={on.close()}>
    <header>
      <h2>"Guide to the replay"</h2>
      <button class="ghost icon" aria-label="Close the guide" on.click={on.close()}>
        <Icon name={icons.x}/>
      </button>
    </header>
    <div class="halves">
      <div><h3>"The owls"</h3><Legend/></div>
      <div class="wide-only"><h3>"Keys"</h3><shortcuts.Sheet commands={keyboard.commands}/></div>
    </div>
    <div>
      <h3>"On a server's card"</h3>
      <p>
        <b>"Renewal blocked "</b>
        "means that a validation failed, and nothing has been issued since. The server isn't a straggler, since it has nothing to move to, but its days are running out."
      </p>
      <p>
        <b>"Due now "</b>
        "means that a straggler has just got the new file, and only needs its reload. After a day, that counts as missed."
      </p>
    </div>
    <div>
      <h3>"Trying your own fixes"</h3>
      <p>
        <b>"Copy now "</b> "and " <b>"Reload now "</b>
        "add a try at the minute showing. The season's own events all still happen, and its chapters still tell the original story."
      </p>
      <p>
        <b>"Fix the cause "</b>
        "is offered after one of the season's copies or reloads has failed. Until the cause is gone, that step fails for you too. A fix copies and reloads nothing."
      </p>
      <p>
        <b>"Your last try "</b>
        "is the line under a card's buttons. It says what came of your last try on that server, up to the minute showing, and is red if that failed or reloaded the old file."
      </p>
      <p>
        <b>"Your tries "</b>
        "lists up to {tries.limit}, and compares each site with them and without. Adding or removing an earlier one can change what comes of a later one. A link to a moment carries them all."
      </p>
    </div>
    <div>
      <h3>"Catching a real straggler"</h3>
      <p>
        <b>"On paper "</b>
        "is the newest certificate's time left. It's all that its file can tell you:"
      </p>
      <Code text={ask_the_disk} title="Ask the disk" line_numbers={false} wrap={true}/>
      <p>
        <b>"Actually served "</b>
        "is the least that any server has left. Ask each one directly, since a load balancer may hand you a healthy one:"
      </p>
      <Code text={ask_the_server} title="Ask the server" line_numbers={false} wrap={true}/>
    </div>
  </Dialog>
}
