// Why a move isn't allowed. None of these may depend on a true size, or it would give that away.
import error

pub type Refusal = no_such_part | no_such_feature | out_of_time | too_deep

pub fn Refusal.as_error(self) -> error.Error {
  match self {
    :no_such_part => error.new(404, "No such part is on the bench.", code: "no_such_part")
    :no_such_feature => error.bad_request("That part has no such feature.", code: "no_such_feature")
    :out_of_time => error.conflict("Today's shift has too few minutes free.", code: "out_of_time")
    :too_deep => error.conflict("That cut could go past the rework allowance.", code: "too_deep")
  }
}
