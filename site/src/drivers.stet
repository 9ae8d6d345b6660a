// The views of the drivers: a card for the one who's being followed, and a table of them all.
import icons { Icon }
import extra/data_table { column }
import ./liveries
import ./presses { Dialog }
import ./purses { DriverId }
import ./report { Profile }
import ./session

pub view DriverCard(driver: Profile) {
  <section class="panel driver" aria-label="The driver that you're following">
    <h2>
      <Swatch id={driver.id}/>
      <span>{driver.motto}</span>
      <button
        class="ghost icon small"
        aria-label="Stop following"
        data-goes-away=""
        on.click={session.follow(none)}
      >
        <Icon name={icons.x}/>
      </button>
    </h2>
    <small>"“{liveries.of(driver.id).meaning}”"</small>
    <p>{driver.thought}</p>
    <dl>
      <div><dt>"Riders"</dt><dd>"{driver.riders} of {driver.seats}"</dd></div>
      <div><dt>"Takings"</dt><dd>{driver.takings.with_commas()}</dd></div>
      <div><dt>"Streets known"</dt><dd>"{driver.streets}"</dd></div>
    </dl>
  </section>
}

pub view DriverTable(on.close) {
  live columns = [
    column("motto", "Truck"),
    column("riders", "Riders", numeric: true),
    column("seats", "Seats", numeric: true),
    column("streets", "Streets", numeric: true),
    column("takings", "Takings", numeric: true),
  ]
  live fleet = data_table.table(session.drivers, driver => driver.motto, @columns)

  fn follow(id: DriverId) {
    session.follow(id)
    on.close()
  }

  <Dialog class="fleet" aria-label="Drivers" on.close={on.close()}>
    <h2>"Drivers"</h2>
    <p>"Pick one to see the city as they know it."</p>
    <data_table.Table table={@fleet} label="Drivers" cards={false}>
      view cell(driver, field) {
        if field == "motto" {
          <button class="link" on.click={follow(driver.id)}>
            <Swatch id={driver.id}/>{driver.motto}
          </button>
        } else {
          "{@fleet.cell_text(driver, field)}"
        }
      }
    </data_table.Table>
    <button on.click={on.close()}>"Close"</button>
  </Dialog>
}

view Swatch(id: DriverId) {
  body = liveries.of(id).body

  <i class="swatch" style.background-color="rgb({body >> 16} {(body >> 8) & 255} {body & 255})"></i>
}
