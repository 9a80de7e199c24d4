// Plays generated invitations and changes of role on the server, and checks against a plain model
// of NOTES.md who is still invited, and which links work.
import server/scenarios { TestClient, checkpoint, kill, start }
import ./helpers/users { accepts, id_of, invited, mailed_code, signed_in }
import ./main { play }
import ./roles { Role }
import ./people

type Sender = al | sam
type Guest = di | ed | flo

// The first admin does all but the first two.
type Deed =
  | invite(Sender, Guest, Role)
  | accept(Guest)
  | invite_again(Guest)
  | promote(Guest)
  | withdraw(Guest)
  | set_role(Sender, Role)
  | set_disabled(Sender, Bool)
  | restart

type Deeds = List<Deed> where it.size <= 16

// `sender` is none for the first admin.
data Link { sender: Sender?, code: Text }

type Model {
  roles: List<Role> = [:admin, :staff],  // by Sender
  open: Map<Guest, Link> = Map(),
  joined: Set<Guest> = Set(),
  codes: List<Text> = [],  // all that were ever mailed
}

// Who may invite whom is tested in people.tests, so this goes by the server's reply.
fn Model.invite(edit self, client: TestClient, sender: Sender?, guest: Guest, role: Role) {
  since = checkpoint()
  reply = client.post_call(Server.people.invite(guest.name, "{guest.name}@example.com", role))
  expect reply.status() < 500
  if reply.status() != 200 { return }

  code = mailed_code(guest.name, since)
  @open[guest] = Link { sender, code }
  @codes.push(code)
}

fn Model.withdraw_all_from(edit self, sender: Sender) {
  @open.retain((_, link) => link.sender != sender)
}

fn Model.act(edit self, edit senders: List<TestClient>, admin: TestClient, deed: Deed) {
  match deed {
    :invite(sender, guest, role) => @invite(senders[Int(sender)], sender, guest, role)
    :accept(guest) => {
      link = @open.swap_remove(guest) else return
      expect accepts(link.code)
      @joined.add(guest)
    }
    :invite_again(guest) => @invite(admin, none, guest, :member)
    :promote(guest) if @open.has(guest) =>
      admin.send(Server.people.set_role(id_of(admin, guest.name), :admin))
    :withdraw(guest) if @open.has(guest) => {
      admin.send(Server.people.withdraw(id_of(admin, guest.name)))
      _ = @open.swap_remove(guest)
    }
    :promote(_) | :withdraw(_) => {}
    :set_role(sender, role) => {
      admin.send(Server.people.set_role(id_of(admin, sender.name), role))
      if (@roles[Int(sender)], role) is (:admin, :staff | :member) | (:staff, :member) {
        @withdraw_all_from(sender)
      }

      @roles[Int(sender)] = role
    }
    :set_disabled(sender, is_disabled) => {
      admin.send(Server.people.set_disabled(id_of(admin, sender.name), is_disabled))
      if is_disabled {
        @withdraw_all_from(sender)
      } else {
        senders[Int(sender)] = signed_in(sender.name)
      }
    }
    :restart => {
      kill()
      start([])
    }
  }
}

fn Model.compare(self, admin: TestClient) {
  everyone = admin.send(Server.people.list())
  for guest in Guest.all {
    listed = everyone.first_where(person => person.name == guest.name)
    expect (listed?.is_invited == true) == @open.has(guest)
    expect (listed?.is_invited == false) == @joined.has(guest)
  }
}

test "a link works just until it's used, replaced or withdrawn, or its sender is removed or demoted" (
  deeds: Deeds,
) with scenarios {
  set_time_limit(2m)
  play(() => {
    admin = signed_in("admin")
    var senders: List<TestClient> = [invited("al", :admin).0, invited("sam", :staff).0]
    var model = Model {}

    // So that even a short run has something at stake.
    opening: List<Deed> = [:invite(:al, :di, :admin), :invite(:sam, :ed, :member)]
    for deed in opening + deeds {
      model.act(edit senders, admin, deed)
      model.compare(admin)
    }

    for code in model.codes {
      expect accepts(code) == model.open.any((_, link) => link.code == code)
    }
  })
}
