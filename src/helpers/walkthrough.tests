// Ways through the steps, in the words that pilot.parse reads.

pub const routes: List<Text> = [welcome, drivers, extras, offers, dependencies, finishing_up]

const welcome = """
  to 8, jump, to 15, stomp
  to 27, jump, to 35, stomp
  to 44, jump, land
  stop, to 45, jump, to 37, stomp
  jump, land, to 70
  """

const drivers = """
  to 16, jump, to 25, stomp
  to 37, jump, to 46, stomp
  to 56, jump, to 63, stomp
  jump, land, jump, wait 4, stomp
  to 50, land, to 31, jump, to 24, stomp
  jump, land, jump, land
  to 70
  """

const extras = """
  to 8, jump, land
  to 28, jump, land
  stop, jump, land
  to 36, jump, to 30, stomp
  jump, land, to 69, stop, wait 60
  """

const offers = """
  to 19, jump, to 45, jump, to 59, jump, to 65, stomp
  jump, wait 4, stomp
  to 62, jump, to 48, jump, to 31, jump, to 18, jump, to 12, stomp
  jump, land, to 35, jump, to 70
  """

// The quickest way back from middle-pad is to fall off the screen.
const dependencies = """
  to 20, to 12, stop, wait 35, jump, wait 4, stomp
  jump, wait 4, stomp
  to 19, jump, to 47, jump, to 61, stomp
  to 57, stop, land
  to 8, stop, jump, land
  jump, land, to 19, jump, to 57, jump, land
  """

pub const up_to_the_updates = """
  to 20, jump, to 29, stomp
  to 39, jump, to 47, stomp
  jump, land, to 69, to 45, stop, wait 5, jump, wait 4, stomp
  jump, land, to 21, jump, to 14, stomp
  jump, land, to 20
  """

const finishing_up = "{up_to_the_updates}, to 60, jump, land"

pub const accepting_every_offer = """
  to 52, to 35, stop, wait 20, jump, wait 4, stomp
  to 12, stop, land
  jump, wait 4, stomp
  to 65, stop, jump, wait 4, stomp
  jump, wait 4, stomp
  to 60, stop, jump, land
  to 25, to 10, stop, wait 30, jump, wait 4, stomp
  jump, land, to 40, to 20, stop, wait 40, to 42, jump, to 54, stomp
  to 65, jump, land
  """

pub const finishing_every_dependency = """
  to 20, to 12, stop, wait 45, jump, wait 4, stomp
  jump, wait 4, stomp
  to 19, jump, to 22, stop, land
  to 27, stop, jump, wait 4, stomp
  to 37, jump, to 43, stomp
  to 46, jump, to 75, stomp
  """

// The last stomp is of samples.
pub const finishing_docs_and_samples = """
  to 20, to 27, stop, wait 45, jump, wait 4, stomp
  to 37, jump, to 43, stomp
  """

// This begins after a fall from the top bar, and wins back just enough of it.
pub const second_try_at_the_exit = """
  to 20, jump, to 39, jump, to 45, stop, land
  jump, land, jump, land
  to 37, jump, to 28, stop, land
  jump, wait 4, stomp
  jump, land, to 58, jump, land
  """

// The last stomp drops through "Newsletter", nine ticks after the cursor touched "Survey".
pub const dropping_from_the_survey = """
  to 23, jump, to 40, jump, to 57, jump, to 60, stomp
  to 59, jump, to 56, stomp
  to 55, jump, to 52, stomp
  to 50, jump, to 21, jump, to 18, stomp
  to 20, jump, to 43, stomp
  """
