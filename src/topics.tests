import server/scenarios { kill, start }
import ./account { joined }
import ./main { play }

test "a new desk has four topics, and a restart doesn't add them again" with scenarios {
  play(() => {
    ann = joined("ann")
    kill()
    start([])
    names = ann.send(Server.topics.list()).map(topic => Text(topic.name))
    expect names == ["Billing", "Delivery", "Products", "Account"]
  })
}
