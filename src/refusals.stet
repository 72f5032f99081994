// Why a move isn't allowed. None of these may depend on a true size, or it would give that away.
import error

pub type Refusal =
  | no_such_part
  | no_such_assembly
  | no_such_feature
  | wrong_parts
  | out_of_time
  | too_deep
  | part_in_use
  | already_shipped
  | not_today
  | game_over

pub fn Refusal.as_error(self) -> error.Error {
  match self {
    :no_such_part => error.new(404, "No such part is on the bench.", code: "no_such_part")
    :no_such_assembly => error.new(404, "There's no such assembly.", code: "no_such_assembly")
    :no_such_feature => error.bad_request("That part has no such feature.", code: "no_such_feature")
    :wrong_parts =>
      error.bad_request("A hinge takes a housing, a shaft and two spacers.", code: "wrong_parts")
    :out_of_time => error.conflict("Today's shift has too few minutes free.", code: "out_of_time")
    :too_deep => error.conflict("That cut could go past the rework allowance.", code: "too_deep")
    :part_in_use => error.conflict("Take the part's assembly apart first.", code: "part_in_use")
    :already_shipped => error.conflict("That assembly has shipped.", code: "already_shipped")
    :not_today => error.conflict("Only the current day can be ended.", code: "not_today")
    :game_over => error.conflict("The course is over. Start a new game.", code: "game_over")
  }
}
