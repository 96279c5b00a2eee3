// Keys for city 7 that several tests type. Each starts at 08:00 with the help closed, unless it
// says otherwise.

// The sofa (A) waits six squares west of the depot. This picks it up, with its side still to
// choose.
pub const sofa_picked_up = "aaaaaa "

// It's on top, at 08:12.
pub const sofa_aboard = "{sofa_picked_up} "

// This goes from the sofa's own door to its address, in 32 minutes.
pub const sofa_route = "ddddwwddwwwwdd"

pub const sofa_delivered = "{sofa_aboard}{sofa_route} "

// Four hours go by first, so it pays $16 of its $32.
pub const sofa_delivered_late = "{sofa_aboard}{"da".repeat(20)}{sofa_route} "

// It's 17:48, and the sofa is aboard, too far from its address to be delivered today.
pub const sofa_at_dusk = "{sofa_aboard}{sofa_route}aassss{"ws".repeat(44)}"

// The sofa is strapped to the left, and the game asks whether to tip the bike.
pub const warned_of_a_spill = "{sofa_picked_up}a a"

// It's lifted off again a square east of its door.
pub const sofa_on_the_ground = "{sofa_aboard}dr"

pub const asked_to_give_up = "{sofa_on_the_ground}x"

// The cake (E) is on top, and the side for the next item is still to choose.
pub const second_picked_up = "dd  wwwwddss "

// The eggs (C) and the mirror (D) are both on the left, so riding north would tip the bike.
pub const hung_on_the_left = "aaaassaa a ssaawwaa a "

// The cake (E) has the eggs (C) on top of it, and the side for the mirror (D) is still to choose.
pub const third_picked_up = "dd  ssaassaassaawwwwaa  ssaawwaa "

// The mirror is on top too, two squares east of the cake's address.
pub const three_high = "{third_picked_up} "

// It's 11:44, and the empty bike is back at the depot. The sofa is due at 11:50.
pub const idle_morning = "ad".repeat(19)

// This reaches the results at 18:02, with $0 and 16% mapped.
pub const idle_day = "{"ad".repeat(50)}a"
