# Mistakes for plant.py. Each has a name and a file in site/src, then the text to find, which must be
# there just once, and what to put in its place. A line break in those is written \n.

# Contacts and wear

a touch's age leaves out his spin: rules/contact.stet
- body.angle - body.spin * ago
+ body.angle

a touch's age leaves out his sideways speed: rules/contact.stet
- body.velocity * ago
+ Vector { y: body.velocity.y } * ago

the latest touch comes first: rules/contact.stet
- a.age > b.age
+ a.age < b.age

slabs at the edge of his reach are missed: rules/shape.stet
- pub const reach = 52.0
+ pub const reach = 50.0

a contact uses the leading part's fabric: rules/contact.stet
- rebound(edit body, contact, bear.fabric_on(contact.part))
+ rebound(edit body, contact, bear.fabric_on(body.leading))

a belt doesn't carry him: rules/contact.stet
- (body.velocity_at(lever) - contact.slab.surface_velocity())
+ body.velocity_at(lever)

a sideways blow is never hard: rules/contact.stet
- speed = -body.velocity.dot(overlap.normal)
+ speed = -body.velocity.y * overlap.normal.y

a soft landing wears him: rules/contact.stet
- to_int_clamped(0, 1000)
+ to_int_clamped(1, 1000)

a landing does the leading part's damage: rules/tumble.stet
- damage = contact.damage(fabric, first.speed)
+ damage = contact.damage(bear.fabric_on(@body.leading), first.speed)

a torn part tears again: rules/game/frame.stet
-  and not was_torn.has(landing.part)
+  and was_torn.size < 7

a frame goes on after a tear: rules/game/frame.stet
- event is :tore(_) | :mishap(_)
+ event is :mishap(_)

the place of a tear names the wrong room: rules/game/frame.stet
- contacts, @journey.place.room())
+ contacts, :attic)

a step is too long for a thin shelf: rules/game/frame.stet
- 1.0 / 240.0
+ 1.0 / 40.0

he catches on the corner at a join: rules/contact.stet
- across_joins(slabs, center, lobe.radius)
+ across_joins(slabs[..0], center, lobe.radius)

# Falls, slow time and the marker

time doesn't slow in a fall: rules/game/frame.stet
- const slow_pace = 0.3
+ const slow_pace = 1.0

the forecast ignores the ground's tilt: rules/forecast.stet
- tilt: slab.tilt()
+ tilt: 0.0

the forecast falls too slowly: rules/forecast.stet
- velocity.y + gravity * step_seconds
+ velocity.y + gravity * 0.8 * step_seconds

the marker can go off the screen: screens/stage.stet
- @open_area.nearest(landing_spot - @corner, marker_reach)
+ (landing_spot - @corner)

the marker shows the tummy's fabric: screens/stage.stet
- fabric_on(play.game.tumble.body.leading)
+ fabric_on(:tummy)

a thump is slowed like any fall: rules/game/frame.stet
- if @tumble.is_diving() { 1.0 } else {
+ if false { 1.0 } else {

# Mishaps and sleepers

rubber lands as quietly as felt: rules/game/frame.stet
- and landing.fabric != :felt
+ and landing.fabric is not :felt | :rubber

the bed has no sleeper: rules/room.stet
- :bed => :child
+ :blocks => :child

a splash is only noticed far down: rules/room.stet
- point.y > @top }
+ point.y > @top + 150.0 }

a mishap leaves him where he is: play.stet
- @mishap = none\n  return_to_reel()
+ @mishap = none\n  carry_on()

# Loose scraps and the quilt

a scrap is hidden by one from another room: screens/stage.stet
- @picked.has((play.room_name, i))
+ @picked.any(taken => taken.1 == i)

a scrap is used up by one from another room: rules/game.stet
- @journey.picked.has((@journey.place.room(), scrap))
+ @journey.picked.any(taken => taken.1 == scrap)

a loose scrap counts twice: rules/game/frame.stet
- @journey.bear.collect(scrap.fabric)
+ for _ in 0..2 { @journey.bear.collect(scrap.fabric) }

a scrap is out of reach: rooms/library.stet
- at(3300.0, 1620.0)
+ at(3300.0, 1220.0)

the quilt has each room's fabrics backward: rules/loose_scraps.stet
- scraps[number].fabric, is_taken
+ scraps[scraps.size - 1 - number].fabric, is_taken

# Workbaskets and hints

the hint never points to the workbasket: rules/hint.stet
- scraps_of(needed) == 0 {
+ scraps_of(needed) < 0 {

a workbasket shows the wrong fabric: screens/stage.stet
- <markers.Workbasket fabric={fabric}/>
+ <markers.Workbasket fabric={if fabric == :rubber { :felt } else { fabric }}/>

a workbasket's far edge gives nothing: rules/room.stet
- at(basket_offset, 0.0)
+ at(basket_offset - 20.0, 0.0)

# Mending

a key makes a repair: keys.stet
- :hop => play.hop()
+ :hop => if event.shift { play.mend(:head, :felt) } else { play.hop() }

a tear that comes with a mishap isn't mended: play.stet
- @game.return_to_reel()
+ @game.return_to_reel(); if @phase == :interlude { cut_to_bear(); @phase = :playing; return }

the dialog always says that plush wore through: screens/mending.stet
- {play.bear.fabric_on(part).name}
+ plush

the dialog doesn't suggest the fabric that he needs: rules/game.stet
- and choices.has(needed) { return needed }
+ and bear.scraps_of(needed) > 1 { return needed }

a repair uses the suggested scrap, whatever was chosen: screens/mending.stet
- play.mend(part, @choice)
+ play.mend(part, @suggestion)

a patch can be of the fabric that tore: rules/bear.stet
- or not @has_scrap_for(part, scrap) { return false }
+ or @scraps_of(scrap) == 0 { return false }

a tear that waits holds up the others: rules/bear.stet
- part => @is_torn(part) and Fabric
+ part => Part.all.first_where(it => @is_torn(it)) == part and Fabric

the fabric that tore can be chosen: screens/mending.stet
- not play.bear.has_scrap_for(part, fabric)
+ count == 0

every fabric that he wears has just torn: screens/mending.stet
- if fabric == play.bear.fabric_on(part) {
+ if play.bear.wears(fabric) {

# Darning

a tear can be darned: rules/bear.stet
- > 0 and not @is_torn(part) and
+ > 0 and

a darn is silent: play.stet
- { return false }\n  sound.sew()
+ { return false }

a darn can be made during a mishap: play.stet
- @phase != :playing or not @game.darn
+ @is_menu_open or not @game.darn

N always darns his tummy: keys.stet
- play.darn(play.highlighted)
+ play.darn(:tummy)

a box doesn't hear a second finger, which makes no click: taps.stet
- event.button == 0 and counts
+ event.button == 0 and not event.touch and counts

# Reels and doors

the flag flies at every reel so far: screens/stage.stet
- is_current={i == @current_reel}
+ is_current={i <= @current_reel}

going back to a reel undoes his wear: rules/game.stet
- @tumble = Tumble(@reel().spot)
+ (@tumble, @journey.bear) = (Tumble(@reel().spot), @journey.bear.after_repairs(@journey.bear.repairs.size))

a door keeps his reel's number: rules/game.stet
- { :reel(next, 0) }
+ { :reel(next, min(@reel_number(), 2)) }

he can leave a room in the air: rules/game/frame.stet
- is_over(here, @room.exit) and not @tumble.is_in_air()
+ is_over(here, @room.exit)

a reel counts from below: rules/room.stet
- 0.0 < spot.y - point.y < 280.0
+ spot.y - point.y < 280.0

# The map

going back forgets how far he got: rules/game/journey.stet
- @furthest = further_of(@furthest, place)
+ @furthest = place

an M in his name opens the map: keys.stet
-  and not event.in_text_field
+  and not event.shift

a room is dark until its second reel: screens/house_map.stet
- has_reached(:reel(room, 0))
+ has_reached(:reel(room, min(Int(room), 1)))

# Keys and buttons

keys stay held when the window loses the focus: controls.stet
- Window.wait_for(["blur"])
+ Window.wait_for(["offline"])

he can hop while the room stands still: play.stet
- if @phase == :playing { @game.tumble.hop() }
+ @game.tumble.hop()

R works while a tear is waiting: keys.stet
- if play.phase == :playing { play.return_to_reel() }
+ play.return_to_reel()

a tap to the left turns him right: rules/body.stet
- :left => 1
+ :left => -1

the thump button hops: screens/touchpad.stet
- play.thump()
+ play.hop()

a held Escape shuts the pause menu again: screens/menus.stet
- on.keydown={keys.press_in_menu(event)}
+ on.keydown={if not event.repeat { keys.press_in_menu(event) }}

a key that's let go under Alt goes on steering: keys.stet
- controls.release(source_of(event))
+ if not event.alt { controls.release(source_of(event)) }

# Pausing

a long gap between frames is played out: play.stet
- min(now - last_frame, 50.0)
+ min(now - last_frame, 5000.0)

a pause at a door is dropped: play.stet
- if @phase == :interlude { @waiting
+ if rescue.running { @waiting

the pause menu follows the mending dialog: play.stet
- enough.\n  @waiting = none
+ enough.\n  if screen is :paused | :map { @waiting = none }

the earlier of a pause and an M wins: play.stet
- { @waiting = screen }
+ { @waiting = @waiting else screen }

# The two waits

the mending dialog judges a click by when it ends: taps.stet
- and not @does_press_count
+ and event.time_stamp < @opened_at + mending_wait

the mending dialog makes the keys wait too: taps.stet
- if not is_from_key(event) and not
+ if not

the first screen starts no wait: play.stet
- if @is_menu_open { taps
+ if @is_menu_open and @phase != :title { taps

a door starts a wait: play.stet
- if @is_menu_open { taps
+ if @phase != :playing { taps

Thump doesn't wait: screens/touchpad.stet
- if taps.counts_over_room(event)
+ if taps.counts_over_room(event) or event.touch

# Saving, and two tabs

a repair isn't saved: play.stet
- if not @game.mend(part, scrap) { return }
+ if not @game.mend(part, scrap) { return }; if @bear.part_to_mend() is none { return carry_on() }

a door isn't saved: play.stet
- @game.go_through_door()
+ @game.go_through_door(); if @game.journey.place == :bed { return carry_on() }

the first screen takes up a stale journey: play.stet
- pub fn take_up_journey() { begin(saved_game()) }
+ pub fn take_up_journey() { begin(@game) }

a tab doesn't hear another's save: play.stet
- , on.outside_change: give_way())
+ )

a frozen tab saves without looking: play.stet
- @saved.read_again()\n  if
+ if

a tab that has given way still goes through its door: play.stet
- leave_room.stop()\n  show_tear
+ show_tear

a first visit is told of a refused save: play.stet
- @saved.is_unreadable
+ @saved.found is none

an old save at a reel that doesn't exist opens its whole room: rules/game.stet
- journey.spelling.stop = journey.spelling.reel_in(journey.place.room())
+ here = journey.place.room()\n  if journey.spelling.stop >= here.reel_count { journey.move_to(:reel(here, here.reel_count - 1)) }

a reel that's chosen isn't saved: play.stet
- (place) { return }\n  cut_to_bear()\n  carry_on()\n  save()
+ (place) { return }\n  cut_to_bear()\n  carry_on()

a darn isn't saved: play.stet
- if sew_darn(part) { save() }
+ _ = sew_darn(part)

# The camera

the camera ignores the floor's height: rules/camera.stet
- min(focus.y, room_size.y - 300.0) - view.y / 2.0
+ min(focus.y, room_size.y - 900.0) - view.y / 2.0

the camera doesn't follow him: play.stet
- viewport.is_upright_phone, seconds)
+ viewport.is_upright_phone, 0.0)

he's a third of the way across on every screen: rules/camera.stet
- if is_upright_phone and is_by_workbasket(game)
+ if is_by_workbasket(game)

# The room and the bear, as they're drawn

light wear isn't drawn: art/teddy.stet
- } else if wear > 0 {
+ } else if wear > 50 {

a landing is drawn at his center: rules/tumble.stet
- point = position + first.lever
+ point = position

he's drawn turning the wrong way: screens/stage.stet
- @body.angle.to_degrees()
+ (-@body.angle).to_degrees()

a loose scrap is drawn in the wrong fabric: art/markers.stet
- <g class="bobbing"><Cutting fabric={fabric}/></g>
+ <g class="bobbing"><Cutting fabric={:satin}/></g>

slopes are drawn level: art/furniture/furniture.stet
- slab.tilt().to_degrees()
+ slab.tilt()

each part is drawn on the other side: art/teddy.stet
- (x, y, r) = (lobe.center.x, lobe.center.y, lobe.radius)
+ (x, y, r) = (-lobe.center.x, lobe.center.y, lobe.radius)

a tear is drawn on the opposite part: art/teddy.stet
- middle.angle().to_degrees() + 90.0
+ middle.angle().to_degrees() - 90.0

the first screen shows another bear: screens/menus.stet
- if @has_begun { play.saved_journey.bear } else { cover_star }
+ cover_star

# The labels over the room

rooms are numbered from 0: screens/hud.stet
- Int(play.room_name) + 1
+ Int(play.room_name)

the row of parts shows the wrong swatch: screens/hud.stet
- <Swatch fabric={fabric}/>\n        <small>
+ <Swatch fabric={:plush}/>\n        <small>

the bag counts scraps that he has spent: screens/hud.stet
- count = play.bear.scraps_of(fabric)
+ count = play.bear.found.count(scrap => scrap == fabric)

# The ending

the portrait shows a part's earliest patches: art/portrait.stet
- numbers[max(numbers.size - most_cuttings, 0)..]
+ numbers[..min(numbers.size, most_cuttings)]

the history shows the wrong swatch: screens/ending.stet
- <Swatch fabric={repair.fabric}/>
+ <Swatch fabric={bear.fabric_on(repair.part)}/>

a tag shows the wrong cutting: art/portrait.stet
- bear.repairs[number - 1].fabric
+ bear.fabric_on(part)

back to bed shows him at an earlier repair: screens/ending.stet
- <HouseMap on.choose={@chosen = none}/>
+ <HouseMap/>
