// For the scenes that are played twice, with and without a secret.
import calls { Edit }
import server/scenarios { TestClient, checkpoint }
import ../account { mailed_code }
import ../people
import ../reset

// `two_worlds` can't make up these calls, so each outsider sends them in the scene.
pub fn use_accounts(leader: TestClient, outsiders: [TestClient]) {
  for number, outsider in outsiders {
    name = outsider.send(Server.account.my_name()) catch _ { "Nobody" }
    _ = outsider.post_call(Server.account.rename(Edit.of(name, "di@example.com")))

    since = checkpoint()
    _ = leader.send(Server.people.invite("Guest", "guest{number}@example.com", :listener))
    outsider.send(Server.reset.set_password(mailed_code("guest{number}", since), "a-password"))

    spare_id = leader.send(Server.people.invite("Spare", "spare{number}@example.com", :listener))
    _ = outsider.post_call(Server.people.withdraw(spare_id))
  }
}
