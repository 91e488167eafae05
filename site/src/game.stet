// The page's state.
import ./town/opening { first_board }
import ./town/scenes { scenes_of }
import ./town/survey { survey }

pub var board = first_board
pub live readings = survey(@board)
pub live scenes = scenes_of(@readings)
