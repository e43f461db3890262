// Why a file can't be used, as a sentence for the person who chose it.
pub data Unusable { reason: Text }
