test heard {
  "my dog isn't real"              => "-dog"
  "nobody died"                    => "-grief"
  "the dog isn't mine"             => "-dog"
  "I lied about the dog"           => "-dog"
  "my mother isn't on my mind"     => "-mother"
  "I have a dog but it isn't mine" => "-dog"
  "I have a dog that isn't mine"   => "-dog"
}
