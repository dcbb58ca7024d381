// Has the package proved as a library, for any caller. The toolchain looks for this file here.
//
// A function's own claims are beside its code. A file that's only for proofs is in proofs/, or in
// estimator/proofs/ if it needs an estimator's private fields.
import ./proofs/calls
import ./proofs/finished
import ./treesize
