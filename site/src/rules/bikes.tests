// The bikes that several files of tests share, as their links spell them. Each broken one is made
// from a sound one. There are no tests here.
import ./drawing { Drawing }
import ./link { decode }

pub fn linked(code: Str) -> Drawing { decode(code) else panic("the link is damaged") }

// The sound designs.

pub const bicycle = "bicycle_tube-220-350-368-372_tube-220-350-311-182_chain-368-372-220-350"
  + "_tube-368-372-296-132_saddle-296-132_pedals-368-372_handlebars-514-130_tube-311-182-526-170"
  + "_tube-368-372-538-210_tube-580-350-514-130"

pub const folding_bike = "folding_tube-225-388-365-385_tube-225-388-329-265_chain-365-385-225-388"
  + "_tube-365-385-290-135_saddle-290-135_pedals-365-385_handlebars-512-136_tube-329-265-538-240"
  + "_tube-365-385-549-284_tube-575-388-512-136_hinge-415-255_hinge-415-358"

pub const tandem = "tandem_tube-125-355-268-375_tube-125-355-211-185_chain-268-375-125-355"
  + "_tube-268-375-196-135_saddle-196-135_pedals-268-375_handlebars-325-148_tube-211-185-421-185"
  + "_tube-268-375-421-185_tube-268-375-478-375_tube-336-185-325-148_chain-478-375-268-375"
  + "_tube-478-375-406-135_saddle-406-135_pedals-478-375_handlebars-609-135_tube-421-185-624-185"
  + "_tube-478-375-636-225_tube-675-355-609-135"

// Slips of memory.

pub const unchained = bicycle.replace("_chain-368-372-220-350", "")
pub const no_down_tube = bicycle.replace("_tube-368-372-538-210", "")
pub const unhinged = folding_bike.replace("_hinge-415-255_hinge-415-358", "")

// Its top tube and its down tube both stop short of the fork.
pub const two_misses = bicycle.replace("526-170", "505-170").replace("538-210", "520-220")

// Its seat stay and its top tube just miss the seat tube.
pub const near_miss = "bicycle_tube-323-179-537-178_tube-370-357-535-217_tube-370-357-298-150"
  + "_tube-220-350-323-179_tube-220-350-370-357_tube-506-117-580-350_saddle-298-150"
  + "_handlebars-506-117_pedals-370-357_chain-370-357-220-350"

// Its down tube and its chain both go to the front hub.
pub const two_slips = "bicycle_tube-220-350-385-360_tube-220-350-315-160_tube-385-360-315-160"
  + "_tube-315-160-520-150_tube-520-150-580-350_saddle-315-160_pedals-385-360_handlebars-520-150"
  + "_tube-385-360-580-350_chain-220-350-580-350"

// Other frames.

// A bicycle with no tubes ahead of its seat tube.
pub const frontless = "bicycle_tube-220-350-368-372_tube-220-350-311-182_tube-368-372-296-132"
  + "_chain-368-372-220-350_saddle-296-132_pedals-368-372_handlebars-514-130"

// A curved down tube and no top tube. Its last tube, from the pedals, locks its fork.
pub const step_through = "{frontless}_tube-368-372-450-340_tube-450-340-538-210"
  + "_tube-580-350-538-210_tube-538-210-514-130_tube-368-372-580-350"

// It has no fork. Its stem meets an upright tube in the middle of the frame at both ends.
pub const longer_frame =
  "{frontless}_tube-311-182-430-180_tube-368-372-450-300_tube-430-180-450-300"
    + "_tube-430-180-526-170_tube-450-300-526-170_tube-526-170-514-130"

// The saddle, the pedals and the rear hub are at its corners. It has no handlebars.
pub const rear_triangle = "bicycle_tube-220-350-370-370_tube-220-350-320-180_tube-370-370-320-180"
  + "_saddle-320-180_pedals-370-370_chain-370-370-220-350"

pub const top_tube_only = "{rear_triangle}_tube-320-180-520-160_tube-520-160-580-350"

// A diamond frame on a folding bike's wheels, and two pairs of hinges that could go on it.
pub const folder = "folding_tube-225-388-380-370_tube-225-388-320-180_tube-380-370-320-180"
  + "_tube-320-180-520-160_tube-380-370-520-160_tube-520-160-575-388"
  + "_saddle-320-180_pedals-380-370_handlebars-520-160_chain-380-370-225-388"

pub const front_hinges = "_hinge-420-170_hinge-450-265"
pub const stay_hinges = "_hinge-272-284_hinge-302-379"

// Two struts, from the bicycle's handlebars forward and down to its front hub.
pub const basket = "_tube-514-130-640-200_tube-640-200-580-350"

// Bikes that face left, or look as if they might.

// The sound bicycle's mirror image, worked out by hand.
pub const left = "bicycle_tube-580-350-432-372_tube-580-350-489-182_chain-432-372-580-350"
  + "_tube-432-372-504-132_saddle-504-132_pedals-432-372_handlebars-286-130_tube-489-182-274-170"
  + "_tube-432-372-262-210_tube-220-350-286-130"

pub const left_unchained = left.replace("_chain-432-372-580-350", "")
pub const left_no_down_tube = left.replace("_tube-432-372-262-210", "")

// It has more on its right hub, but only passes with that wheel in front.
pub const front_heavy = "bicycle_tube-220-350-520-160_tube-580-350-505-112_saddle-420-223"
  + "_pedals-580-350_handlebars-505-112_tube-580-350-660-260"

// Bikes with a part near the ground.

// Its pedals are 15 units above the ground.
pub const low_but_sound = bicycle.replace("368-372", "368-445")
pub const low_locked = "{low_but_sound}_tube-368-445-580-350"
pub const low_unchained = low_locked.replace("_chain-368-445-220-350", "")

// Just its front pedals are low, and its last tube locks its fork.
pub const low_tandem = tandem.replace("478-375", "478-430") + "_tube-478-430-675-355"

pub const kickstand = "{bicycle}_tube-368-372-340-460"
