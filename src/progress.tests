import server/scenarios { anonymous }
import ./account { joined, signed_in }
import ./languages { started_by }
import ./main { play }

test "a new language has one empty order, and not even an admin can read it" with scenarios {
  play(() => {
    ann = joined("ann")
    reading = Server.progress.of(started_by(ann))
    expect ann.send(reading).orders == [[]] and ann.send(reading).question is none
    expect joined("mal").send(reading) fails e and e.kind is :not_found
    expect signed_in("admin").send(reading) fails e and e.kind is :not_found
    expect anonymous().send(reading) fails e and e.kind is :signed_out
  })
}
