import ./entries { Entry }
import ./runs { Run }
import ./votes { Round }

pub fn runs_of(entry: Entry, base: Round) -> List<Run> {
  (plain, others) = entry.runs(base)
  [plain, some(others)].filter_map(run => run)
}
