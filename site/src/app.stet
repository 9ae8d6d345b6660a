// The page: a canvas that fills the window, with a few panels over it.
import browser
import extra/gestures
import extra/zoomable/buttons as zoom
import widgets/dialog
import widgets/shortcuts
import widgets/toasts { ToastList }
import widgets/tooltips { Tooltips }
import ./commands
import ./driver { Driver }
import ./drivers { DriverCard, DriverTable }
import ./guide { Guide }
import ./notebook { Notebook }
import ./panels { CornerCard, Names, Signboard, Toolbar, TripCard }
import ./presses
import ./purses { Purses }
import ./session
import ./town { Town }
import ./truck { Truck }
import ./world { World }

// Nothing on the page pays a fare but by taking a seat, or learns but by driving a street.
claim never uses Purses.pay_fare except [Truck.board]
claim never uses Notebook.note except [Truck.drive]

// Nothing gives a fare back but by putting its rider off at a barrier.
claim never uses Purses.refund except [Driver.plan]

// Nothing puts fresh purses, a fresh truck or a blank notebook in place of the old.
claim never uses Purses.new except [Town.new]
claim never uses Truck.new except [Town.new]
claim never uses Notebook.new except [Town.new]
claim never uses Town.new except [World.new]

// Any other dialog would let the second half of a double click through.
claim never uses dialog.Dialog except [presses.Dialog]

view Page() {
  var keys = shortcuts.Listener()

  fn press(event: KeyEvent) {
    (width, height) = (F64(window.inner_width), F64(window.inner_height))
    if @keys.press(event, commands.all) is some(command) {
      if not event.repeat { commands.run(command) }
      return
    }

    // gestures would leave a key to the button that has the focus, but none here has a use for it.
    motion = gestures.key(KeyEvent { ..event, target_is_self: true }, width, height) else return
    session.move_view(motion, width, height)
  }

  <presses.Main class="light" on.keydown={press(event)}>
    <City/>
    if session.has_gpu == true { <Names/> }
    <Signboard/>
    if session.has_gpu == false {
      <p class="panel notice">"This page needs WebGPU."</p>
    } else {
      <aside>
        if session.pick is some(pick) { <CornerCard pick={pick}/> }
        if session.trip is some(trip) { <TripCard trip={trip}/> }
        if session.followed is some(id) { <DriverCard driver={session.drivers[id]}/> }
      </aside>
      <Toolbar/>
      <zoom.Buttons
        can_zoom_in={session.can_zoom_in}
        can_zoom_out={session.can_zoom_out}
        on.zoom={session.zoom(value)}
      />
    }
    if session.sheet == :drivers { <DriverTable on.close={session.open(none)}/> }
    if session.sheet == :guide { <Guide on.close={session.open(none)}/> }
    <ToastList/>
    <Tooltips/>
  </presses.Main>
}

view City() {
  var pointers = gestures.Pointers.new()

  fn move(event: PointerEvent) {
    session.point(event)
    if @pointers.move(event) is some(motion) {
      session.move_view(motion, event.width, event.height)
    }
  }

  <canvas
    role="img"
    aria-label="A hillside city above a bay, where painted trucks pick up people on foot."
    on.mount={session.attach(element)}
    on.pointerdown={if event.button == 0 and not presses.is_stray(event) { @pointers.press(event) }}
    on.pointermove={move(event)}
    on.pointerup={if @pointers.lift(event) { session.tap(event) }}
    on.pointerleave={session.stop_pointing()}
    on.pointercancel={@pointers.cancel(event)}
    on.wheel.prevent={session.move_view(
      gestures.wheel(event, always_zooms: true),
      event.width,
      event.height,
    )}
  ></canvas>
}
