// Where everything is kept, below the folder that the operator names.
import io

pub data Folders { top: Path }

pub fn Folders.ledger(self) -> Path { "{@top}/ledger" }
pub fn Folders.inbox(self) -> Path { "{@top}/inbox" }

pub fn Folders.create(self) { io.make_folders(@inbox()) }
