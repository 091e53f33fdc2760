// Why a file is refused. The message is for the person who gave it.
pub data BadExport { message: Text }
